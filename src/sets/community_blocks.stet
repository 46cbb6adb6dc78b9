// How a large set of communities is kept. A program's large sets are cut, once, into blocks of the
// communities that are in just the same ones of them. Any set that's made from those is some
// blocks, with a few exceptions.
part of community_set

// No block is empty, and no two overlap.
type Partition { blocks: List<List<Community>>, block_of: Map<Community, Size> }

type BlockSet {
  partition: Frozen<Partition>,
  blocks: BitSet,
  exceptions: Set<Community> = Set(),  // members outside its blocks, and non-members inside them
}

fn Partition.new(sets: [Frozen<CommunitySet>]) -> Partition {
  // Two communities have the same label if they're in the same ones of the sets so far.
  var labels = Map<Community, Int>(), unused = 1
  for set in sets {
    var relabeled = Map<Int, Int>()
    for each in set.members() {
      edit label = labels.get_or_insert(each, 0)
      label = relabeled.get_or_insert(label, unused + relabeled.size)
    }

    unused += relabeled.size
  }

  var by_label = Map<Int, List<Community>>(), block_of = Map<Community, Size>()
  for each, label in labels { by_label.get_or_insert(label, []).push(each) }
  blocks = by_label.values()
  for at, block in blocks {
    for each in block { block_of[each] = at }
  }

  Partition { blocks, block_of }
}

// The members have to be those of one of the sets that the partition was made from.
fn BlockSet.new(partition: Frozen<Partition>, members: Set<Community>) -> BlockSet {
  blocks = members.map(each => partition.block_of.get(each) else panic("it has a block"))
  BlockSet { partition, blocks: BitSet.of(blocks) }
}

fn BlockSet.has(self, community: Community) -> Bool {
  @is_in_blocks(community) != @exceptions.has(community)
}

fn BlockSet.is_in_blocks(self, community: Community) -> Bool {
  @partition.block_of.get(community) is some(block) and @blocks.has(block)
}

fn BlockSet.members(self) -> Set<Community> {
  var all = copy @exceptions
  for block in @blocks.iter() {
    for each in @partition.blocks[block] {
      if not all.add(each) { all.swap_remove(each) }
    }
  }

  all
}

fn BlockSet.has_more_than(self, limit: Size) -> Bool {
  removed = @exceptions.count(each => @is_in_blocks(each))
  added = @exceptions.size - removed
  var count = added - removed
  for block in @blocks.iter() {
    if count > limit { break }
    count += @partition.blocks[block].size
  }

  count > limit
}

fn BlockSet.add_each(edit self, added: Set<Community>) {
  for each in added {
    if @is_in_blocks(each) { @exceptions.swap_remove(each) } else { @exceptions.add(each) }
  }
}

fn BlockSet.remove_each(edit self, removed: Set<Community>) {
  for each in removed {
    if @is_in_blocks(each) { @exceptions.add(each) } else { @exceptions.swap_remove(each) }
  }
}

fn BlockSet.plus(self, other: BlockSet) -> BlockSet {
  var sum = BlockSet { partition: @partition, blocks: copy @blocks }
  sum.blocks.add_all(other.blocks)
  sum.find_exceptions(self, other, each => @has(each) or other.has(each))
  sum
}

fn BlockSet.minus(self, other: BlockSet) -> BlockSet {
  var rest = BlockSet { partition: @partition, blocks: copy @blocks }
  rest.blocks.remove_all(other.blocks)
  rest.find_exceptions(self, other, each => @has(each) and not other.has(each))
  rest
}

// Blocks that were worked out from those of `a` and `b` can only be wrong about their exceptions.
fn BlockSet.find_exceptions(edit self, a: BlockSet, b: BlockSet, is_member: fn(Community) -> Bool) {
  for each in a.exceptions.keys() + b.exceptions.keys() {
    if is_member(each) != @is_in_blocks(each) { @exceptions.add(each) }
  }
}
