fn net(text: Str) -> addr.Net { addr.parse_net(text) else panic("not a prefix") }

test "a prefix is in a set if it's inside a block, and has one of that block's lengths" {
  set = PrefixSet([
    PrefixRange { block: net("10.0.0.0/8"), shortest: 16, longest: 24 },
    PrefixRange.exactly(net("10.0.0.0/8")),
    PrefixRange.exactly(net("10.1.0.0/16")),
    PrefixRange { block: net("::/0"), shortest: 0, longest: 48 },
  ])

  for text in ["10.0.0.0/8", "10.9.0.0/16", "10.1.2.0/24", "::/0", "2001:db8::/48"] {
    expect set.has(net(text))
  }

  for text in ["10.0.0.0/7", "10.0.0.0/15", "10.1.2.0/25", "11.0.0.0/16", "2001:db8::/49"] {
    expect not set.has(net(text))
  }

  expect not set.has(net("::ffff:10.0.0.0/112"))
  expect set.ranges().size == 4
}
