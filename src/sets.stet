// The pieces that a policy's sets of AS numbers and of prefixes are made of. They're written as
// ranges, and can be far too large to list.
import addr
import ./route { Asn }
import ./union { Piece }

pub data AsnRange { first: Asn, last: Asn } where first <= last

// The ranges are in order, and don't overlap.
pub type AsnSet { pub readonly ranges: List<AsnRange> }

pub fn AsnSet.new(ranges: [AsnRange]) -> AsnSet {
  var merged = List<AsnRange>()
  for range in ranges.sorted_by(range => range.first) {
    if merged.last() is some(previous) and range.first <= previous.last {
      merged[merged.size - 1] = AsnRange { ..previous, last: max(previous.last, range.last) }
    } else {
      merged.push(range)
    }
  }

  AsnSet { ranges: merged }
}

pub fn AsnSet.single(asn: Asn) -> AsnSet { AsnSet([AsnRange { first: asn, last: asn }]) }

pub AsnSet is Piece {
  fn has(self, asn: Asn) -> Bool {
    at = @ranges.partition_point(range => range.last < asn)
    @ranges.get(at) is some(range) and range.first <= asn
  }

  fn merge(pieces: [Frozen<AsnSet>]) -> AsnSet { AsnSet(pieces.flat_map(piece => piece.ranges)) }
}

// The prefixes inside `block` whose lengths are from `shortest` to `longest`.
pub data PrefixRange { block: addr.Net, shortest: Int, longest: Int }

pub fn PrefixRange.exactly(block: addr.Net) -> PrefixRange {
  PrefixRange { block, shortest: block.prefix_length, longest: block.prefix_length }
}

pub fn max_length(block: addr.Net) -> Int {
  if block.first is :v4(_) { 32 } else { 128 }
}

pub type PrefixSet { by_block: addr.Table<List<PrefixRange>> }

pub fn PrefixSet.new(ranges: [PrefixRange]) -> PrefixSet {
  var by_block = addr.Table<List<PrefixRange>>.new()
  for range in ranges {
    if edit by_block.get(range.block) is some(others) {
      others.push_unique(range)
    } else {
      _ = by_block.put(range.block, [range])
    }
  }

  PrefixSet { by_block }
}

pub fn PrefixSet.ranges(self) -> List<PrefixRange> {
  @by_block.all.values().flat_map(ranges => ranges)
}

pub PrefixSet is Piece {
  fn has(self, prefix: addr.Net) -> Bool {
    @by_block.supernets(prefix).any(block => {
      ranges = @by_block.get(block) else panic("supernets only returns blocks in the table")
      ranges.any(range => range.shortest <= prefix.prefix_length <= range.longest)
    })
  }

  fn merge(pieces: [Frozen<PrefixSet>]) -> PrefixSet {
    PrefixSet(pieces.flat_map(piece => piece.ranges()))
  }
}
