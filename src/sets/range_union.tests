import ./asn_set { AsnSet }

type Small = u32 where it < 100

test "a union has just its parts' members, in few pieces" (groups: List<List<Small>>) {
  parts = groups.map(group => Union.of(group.map(asn => Union.single(AsnSet.single(asn)))))
  var all = Union.of(parts)
  for _ in 0..10 {
    all = Union.of([all, all])
    expect all.pieces.size <= max_pieces
    for asn in 0..100 {
      expect all.has(u32(asn)) == groups.any(group => group.has(u32(asn)))
    }
  }
}
