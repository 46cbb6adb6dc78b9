type Small = u32 where it < 12

test "an AS number is in a set if it's in any of the ranges" (ends: List<(Small, Small)>) {
  ranges = ends.map(((a, b)) => AsnRange { first: min(a, b), last: max(a, b) })
  set = AsnSet(ranges)
  for asn in 0..13 {
    expect set.has(u32(asn)) == ranges.any(range => range.first <= asn <= range.last)
  }
}

test "a range can hold every AS number" {
  expect AsnSet([AsnRange { first: 0, last: 4294967295 }]).has(each(0, 4294967295))
}
