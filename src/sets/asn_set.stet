// One piece of a policy's set of AS numbers. It's kept as ranges, which can be far too large to
// list.
import ../route { Asn }
import ./range_union { Piece }

pub data AsnRange { first: Asn, last: Asn } where first <= last

// The ranges are in order, and don't overlap.
pub type AsnSet { pub readonly ranges: List<AsnRange> }

pub fn AsnSet.new(ranges: [AsnRange]) -> AsnSet {
  var merged = List<AsnRange>()
  for range in ranges.sorted_by(range => range.first) {
    if merged.last() is some(previous) and range.first <= previous.last {
      merged[merged.size - 1] = AsnRange { ..previous, last: max(previous.last, range.last) }
    } else {
      merged.push(range)
    }
  }

  AsnSet { ranges: merged }
}

pub fn AsnSet.single(asn: Asn) -> AsnSet { AsnSet([AsnRange { first: asn, last: asn }]) }

pub AsnSet is Piece {
  fn has(self, asn: Asn) -> Bool {
    at = @ranges.partition_point(range => range.last < asn)
    @ranges.get(at) is some(range) and range.first <= asn
  }

  fn merge(pieces: [Frozen<AsnSet>]) -> AsnSet { AsnSet(pieces.flat_map(piece => piece.ranges)) }
}
