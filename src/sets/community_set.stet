// A set of communities. One such as `ours - keep` is made and tested for every route, so neither
// may take time in proportion to the size of `ours`.
//
// A program's large sets are therefore cut, once, into blocks of the communities that are in just
// the same ones of them. Any set that's made from those is some blocks, with a few exceptions.
import bitset { BitSet }
import ../route { Community }
import ../source { Span }

// No block is empty, and no two overlap.
type Partition { blocks: List<List<Community>>, block_of: Map<Community, Size> }

// Sets that are used together must have got any blocks from the same call of `in_blocks`.
pub type CommunitySet {
  partition: Frozen<Partition>? = none,
  blocks: BitSet = BitSet(),
  exceptions: Set<Community>,  // the members outside its blocks, and the non-members inside them

  // These two only last until the set is changed.
  uncut: Frozen<CommunitySet>? = none,  // the same set with no blocks, which is quicker to list
  pub readonly origin: Span? = none,    // the constant expression that made it
}

pub fn CommunitySet.new(take members: Set<Community>) -> CommunitySet {
  CommunitySet { exceptions: members }
}

pub fn CommunitySet.with_origin(take self, origin: Span) -> CommunitySet {
  CommunitySet { ..self, origin }
}

pub fn CommunitySet.has(self, community: Community) -> Bool {
  @is_in_blocks(community) != @exceptions.has(community)
}

fn CommunitySet.is_in_blocks(self, community: Community) -> Bool {
  partition = @partition else return false
  partition.block_of.get(community) is some(block) and @blocks.has(block)
}

// This alone takes time in proportion to the set's size.
pub fn CommunitySet.members(self) -> Set<Community> {
  if @uncut is some(same) { return same.members() }
  partition = @partition else return @exceptions
  var all = copy @exceptions
  for block in @blocks.iter() {
    for each in partition.blocks[block] {
      if not all.add(each) { all.swap_remove(each) }
    }
  }

  all
}

pub fn CommunitySet.has_more_than(self, limit: Size) -> Bool {
  partition = @partition else return @exceptions.size > limit
  removed = @exceptions.count(each => @is_in_blocks(each))
  added = @exceptions.size - removed
  var count = added - removed
  for block in @blocks.iter() {
    if count > limit { break }
    count += partition.blocks[block].size
  }

  count > limit
}

pub fn union(parts: [Frozen<CommunitySet>]) -> Frozen<CommunitySet> {
  require not parts.is_empty()

  var all = parts[0]
  for part in parts[1..] { all.edit_value(set => set.put_all(part.value, true)) }
  all
}

pub fn CommunitySet.minus(self, other: CommunitySet) -> CommunitySet {
  if @partition is none {
    return CommunitySet(@exceptions.filter(each => not other.has(each)))
  }

  var rest = self
  rest.put_all(other, false)
  rest
}

// Puts all of the other's members in this set, or else out of it.
fn CommunitySet.put_all(edit self, other: CommunitySet, is_in: Bool) {
  // The blocks will be right about every community but these.
  var doubtful = other.exceptions.keys()
  if other.partition is not none { doubtful.append(@exceptions.keys()) }
  answers = doubtful.map(each => (each, if other.has(each) { is_in } else { @has(each) }))

  if @partition is none { @partition = other.partition }
  if is_in { @blocks.add_all(other.blocks) } else { @blocks.remove_all(other.blocks) }
  for (each, is_member) in answers {
    if is_member == @is_in_blocks(each) {
      @exceptions.swap_remove(each)
    } else {
      @exceptions.add(each)
    }
  }

  (@uncut, @origin) = (none, none)
}

pub fn CommunitySet.overlaps(self, other: CommunitySet) -> Bool {
  match (@partition, other.partition) {
    (some(_), some(_)) => not @is_within(@minus(other))
    (some(_), none) => other.overlaps(self)
    (none, none) if other.exceptions.size < @exceptions.size => other.overlaps(self)
    (none, _) => @exceptions.any(each => other.has(each))
  }
}

pub fn CommunitySet.equals(self, other: CommunitySet) -> Bool {
  @is_within(other) and other.is_within(self)
}

fn CommunitySet.is_within(self, other: CommunitySet) -> Bool {
  if @partition is none { return @exceptions.all(each => other.has(each)) }
  not @minus(other).has_more_than(0)
}

// The same sets, each made of blocks alone.
pub fn in_blocks(sets: [Frozen<CommunitySet>]) -> List<Frozen<CommunitySet>> {
  partition = Frozen.of(Partition(sets))
  sets.map(set => {
    blocks = set.members().map(each => partition.block_of.get(each) else panic("it has a block"))
    Frozen.of(CommunitySet { partition, blocks: BitSet.of(blocks), exceptions: Set(), uncut: set })
  })
}

fn Partition.new(sets: [Frozen<CommunitySet>]) -> Partition {
  // Two communities have the same label if they're in the same ones of the sets so far.
  var labels = Map<Community, Int>(), unused = 1
  for set in sets {
    var relabeled = Map<Int, Int>()
    for each in set.members() {
      edit label = labels.get_or_insert(each, 0)
      label = relabeled.get_or_insert(label, unused + relabeled.size)
    }

    unused += relabeled.size
  }

  var by_label = Map<Int, List<Community>>(), block_of = Map<Community, Size>()
  for each, label in labels { by_label.get_or_insert(label, []).push(each) }
  blocks = by_label.values()
  for at, block in blocks {
    for each in block { block_of[each] = at }
  }

  Partition { blocks, block_of }
}
