fn tags(lows: [u16]) -> Value {
  value.of_communities(Set.of(lows.map(low => route.Community { high: 1, low })))
}

fn shown(value: Value?) -> Text? { (try value).text() }

test "numbers don't wrap" {
  expect shown(Binary.minus.apply(:number(1), :number(3))) == "-2"
  expect Binary.plus.apply(:number(Int.max_value()), :number(1)) fails Overflow {}
  expect Binary.minus.apply(:number(Int.min_value()), :number(1)) fails Overflow {}
}

test "communities are a set" {
  expect shown(Binary.plus.apply(tags([2, 1]), tags([2, 3]))) == "\{1:1, 1:2, 1:3}"
  expect shown(Binary.minus.apply(tags([2, 1]), tags([2, 3]))) == "\{1:1}"
  expect shown(Binary.equal.apply(tags([2, 1]), tags([1, 2]))) == "true"
}

test "a path keeps its order and its repeats, and loses every copy of what's taken from it" {
  expect shown(Gather.path.apply([:asn(2), :path([2, 1])])) == "[AS2, AS2, AS1]"
  expect shown(Binary.minus.apply(:path([2, 1, 2, 3]), :asn(2))) == "[AS1, AS3]"
}

test "values of different types aren't compared or gathered" {
  expect Binary.equal.result_type(:number, :asn) is none
  expect Binary.equal.apply(:number(1), :asn(1)) is none
  expect Gather.set.apply([:asn(1), tags([1])]) is none
}
