# Which routes to take from our neighbors, and how much to prefer each.
policy main {
  if destination in bogons or path overlaps private_asns { reject }
  call neighbor(customers, 64500:100, 200)
  if path matches via_flaky { prepend AS64500, AS64500 }
  accept
}

# Takes a route from one of these neighbors, unless it's being drained.
policy neighbor(members: asn_set, tag: community, level: number) {
  if not path matches /members .*/ { decline }
  call mark(tag, level) {
    on accept {
      if drain in communities { decline }
    }
  }
  accept
}

policy mark(tag: community, level: number) {
  communities += tag
  preference = level
  accept
}
