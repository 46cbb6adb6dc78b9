203.0.113.0/24: transit-a wins
  Decided against the runner-up, customer, by path length: 3 is shorter than 4. Both have preference 100.
    preference of transit-a: 100 (routes.txt:3)
    preference of customer: 100 (routes.txt:2)
    path length of transit-a: 3 (routes.txt:3)
    path length of customer: 4 (routes.txt:2)

  customer (routes.txt:2) was accepted at import.policy:6, but loses by path length: 3 is shorter than 4
    arrives           preference 100, path [AS64501, AS64503, AS64504, AS64511], communities {65535:0}
    import.policy:3   if destination in bogons or path overlaps private_asns: false
    import.policy:3     because destination in bogons is false (destination is 203.0.113.0/24)
    import.policy:3     because path overlaps private_asns is false (path is [AS64501, AS64503, AS64504, AS64511])
    import.policy:4   call neighbor(customers, 64500:100, 200)
    import.policy:11    if not path matches /members .*/: false
    import.policy:11      because path matches /members .*/ is true (path is [AS64501, AS64503, AS64504, AS64511])
    import.policy:12    call mark(tag, level)
    import.policy:21      [discarded] communities += tag: {65535:0} -> {64500:100, 65535:0}, undone by the decline at import.policy:14
    import.policy:22      [discarded] preference = level: 100 -> 200, undone by the decline at import.policy:14
    import.policy:23      mark accepts
    import.policy:13    on accept
    import.policy:14    if drain in communities: true (drain is 65535:0; communities is {64500:100, 65535:0})
    import.policy:14    neighbor declines
    import.policy:5   if path matches via_flaky: false (path is [AS64501, AS64503, AS64504, AS64511])
    import.policy:6   main accepts
    ends              preference 100, path [AS64501, AS64503, AS64504, AS64511], communities {65535:0}

  transit-a (routes.txt:3) was accepted at import.policy:6, and wins
    arrives           preference 100, path [AS64496, AS64497, AS64511], communities {}
    import.policy:3   if destination in bogons or path overlaps private_asns: false
    import.policy:3     because destination in bogons is false (destination is 203.0.113.0/24)
    import.policy:3     because path overlaps private_asns is false (path is [AS64496, AS64497, AS64511])
    import.policy:4   call neighbor(customers, 64500:100, 200)
    import.policy:11    if not path matches /members .*/: true
    import.policy:11      because path matches /members .*/ is false (path is [AS64496, AS64497, AS64511])
    import.policy:11    neighbor declines
    import.policy:5   if path matches via_flaky: false (path is [AS64496, AS64497, AS64511])
    import.policy:6   main accepts
    ends              preference 100, path [AS64496, AS64497, AS64511], communities {}

  transit-b (routes.txt:4) was accepted at import.policy:6, but loses by preference: 100 is higher than 90
    arrives           preference 90, path [AS64498, AS64511], communities {}
    import.policy:3   if destination in bogons or path overlaps private_asns: false
    import.policy:3     because destination in bogons is false (destination is 203.0.113.0/24)
    import.policy:3     because path overlaps private_asns is false (path is [AS64498, AS64511])
    import.policy:4   call neighbor(customers, 64500:100, 200)
    import.policy:11    if not path matches /members .*/: true
    import.policy:11      because path matches /members .*/ is false (path is [AS64498, AS64511])
    import.policy:11    neighbor declines
    import.policy:5   if path matches via_flaky: false (path is [AS64498, AS64511])
    import.policy:6   main accepts
    ends              preference 90, path [AS64498, AS64511], communities {}

2001:db8::/32: customer wins
  Decided against the runner-up, transit-a, by preference: 200 is higher than 100.
    preference of customer: 100 (routes.txt:6) -> 200 (import.policy:22)
    preference of transit-a: 100 (routes.txt:7)

  customer (routes.txt:6) was accepted at import.policy:17, and wins
    arrives           preference 100, path [AS64502, AS64502, AS64502], communities {}
    import.policy:3   if destination in bogons or path overlaps private_asns: false
    import.policy:3     because destination in bogons is false (destination is 2001:db8::/32)
    import.policy:3     because path overlaps private_asns is false (path is [AS64502, AS64502, AS64502])
    import.policy:4   call neighbor(customers, 64500:100, 200)
    import.policy:11    if not path matches /members .*/: false
    import.policy:11      because path matches /members .*/ is true (path is [AS64502, AS64502, AS64502])
    import.policy:12    call mark(tag, level)
    import.policy:21      [kept] communities += tag: {} -> {64500:100}
    import.policy:22      [kept] preference = level: 100 -> 200
    import.policy:23      mark accepts
    import.policy:13    on accept
    import.policy:14    if drain in communities: false (drain is 65535:0; communities is {64500:100})
    import.policy:17    neighbor accepts
    import.policy:4   so main accepts
    ends              preference 200, path [AS64502, AS64502, AS64502], communities {64500:100}

  transit-a (routes.txt:7) was accepted at import.policy:6, but loses by preference: 200 is higher than 100
    arrives           preference 100, path [AS64496, AS64510, AS64502], communities {}
    import.policy:3   if destination in bogons or path overlaps private_asns: false
    import.policy:3     because destination in bogons is false (destination is 2001:db8::/32)
    import.policy:3     because path overlaps private_asns is false (path is [AS64496, AS64510, AS64502])
    import.policy:4   call neighbor(customers, 64500:100, 200)
    import.policy:11    if not path matches /members .*/: true
    import.policy:11      because path matches /members .*/ is false (path is [AS64496, AS64510, AS64502])
    import.policy:11    neighbor declines
    import.policy:5   if path matches via_flaky: true (path is [AS64496, AS64510, AS64502])
    import.policy:5   [kept] prepend AS64500, AS64500: [AS64496, AS64510, AS64502] -> [AS64500, AS64500, AS64496, AS64510, AS64502]
    import.policy:6   main accepts
    ends              preference 100, path [AS64500, AS64500, AS64496, AS64510, AS64502], communities {}

10.1.0.0/16: no route was accepted

  transit-a (routes.txt:9) was rejected at import.policy:3
    arrives          preference 100, path [AS64496], communities {}
    import.policy:3  if destination in bogons or path overlaps private_asns: true
    import.policy:3    because destination in bogons is true (destination is 10.1.0.0/16)
    import.policy:3  main rejects
    ends             preference 100, path [AS64496], communities {}
