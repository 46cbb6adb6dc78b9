policy main {
  call prefer_customer(200)
  accept
}

policy prefer_customer(level: number) {
  if not path matches /AS64501 .*/ { decline }
  preference = level
  if 65535:0 in communities { decline }  # The link is being drained.
  accept
}
