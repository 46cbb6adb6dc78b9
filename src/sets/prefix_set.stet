// One piece of a policy's set of prefixes. It's kept as ranges, which can be far too large to list.
import addr
import ./range_union { Piece }

// The prefixes inside `block` whose lengths are from `shortest` to `longest`.
pub data PrefixRange { block: addr.Net, shortest: Int, longest: Int }

pub fn PrefixRange.exactly(block: addr.Net) -> PrefixRange {
  PrefixRange { block, shortest: block.prefix_length, longest: block.prefix_length }
}

pub fn max_length(block: addr.Net) -> Int {
  if block.first is :v4(_) { 32 } else { 128 }
}

pub type PrefixSet { by_block: addr.Table<List<PrefixRange>> }

pub fn PrefixSet.new(ranges: [PrefixRange]) -> PrefixSet {
  var by_block = addr.Table<List<PrefixRange>>.new()
  for range in ranges {
    if edit by_block.get(range.block) is some(others) {
      others.push_unique(range)
    } else {
      _ = by_block.put(range.block, [range])
    }
  }

  PrefixSet { by_block }
}

pub fn PrefixSet.ranges(self) -> List<PrefixRange> {
  @by_block.all.values().flat_map(ranges => ranges)
}

pub PrefixSet is Piece {
  fn has(self, prefix: addr.Net) -> Bool {
    @by_block.supernets(prefix).any(block => {
      ranges = @by_block.get(block) else panic("supernets only returns blocks in the table")
      ranges.any(range => range.shortest <= prefix.prefix_length <= range.longest)
    })
  }

  fn merge(pieces: [Frozen<PrefixSet>]) -> PrefixSet {
    PrefixSet(pieces.flat_map(piece => piece.ranges()))
  }
}
