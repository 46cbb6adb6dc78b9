// The tokens, with each literal shown as its type, or else the problem.
fn summary(text: Str) -> Text {
  tokens = tokenize(0, text) catch e { return "`{text[e.span.start..e.span.end]}` {e.message}" }
  tokens[..tokens.size - 1]
    .map(token => if token.kind is :literal(v) {
      "{value.type_of(v).name}"
    } else {
      "{token.text}"
    })
    .join(" ")
}

test "literals that look alike are told apart" {
  expect summary("1 1:2 1:2::/32 face face::/16 ::/0 10.0.0.0/8 AS1 AS AS1x true")
    == "number community prefix face prefix prefix prefix asn AS AS1x bool"
  expect summary("a:asn=AS1..AS2 8..24") == "a : asn = asn .. asn number .. number"
  expect summary("/.*AS1+ a./!=-=") == "/ . * asn + a . / != -="
}

test "tokens know their lines" {
  expect tokenize(0, "\u{feff}a # é\r\n\n b\n\n").map(token => token.span.line) == [1, 3, 3]
}

test "a literal that's out of range is refused" {
  expect summary("AS4294967296") == "`AS4294967296` expected an AS number from AS0 to AS4294967295"
  expect summary("1:65536") == "`1:65536` expected a community from 0:0 to 65535:65535"
  expect summary("9223372036854775808")
    == "`9223372036854775808` expected a whole number up to 9223372036854775807"
  prefix = each("10.0.0.1/8", "10.0.0.0/33", "10.0.0.0", "10.0/8")
  expect summary(prefix)
    == "`{prefix}` expected a prefix such as 192.0.2.0/24, with no host bits set"
  expect summary("a é") == "`é` unexpected character `é`"
}

test "any text is split or refused" (text: Text) { _ = summary(text) }
