let bogons: prefix_set = {
  192.168.0.0/16 orlonger,
  0.0.0.0/0 length 25..32,
  fc00::/7 orlonger,
}

let private_asns: asn_set = { AS64512..AS65534, AS4200000000..AS4294967294 }
let customers: asn_set = { AS64501, AS64502 }
let drain: community = 65535:666
let via_flaky: pattern = /.* AS64510 .+/
