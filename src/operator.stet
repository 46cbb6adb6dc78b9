// What each operator takes and gives. The checker uses `result_type`, and the evaluator `apply`.
import ./pattern { Pattern }
import ./route { Asn }
import ./sets/asn_set { AsnSet }
import ./sets/community_set { CommunitySet }
import ./sets/prefix_set { PrefixRange, PrefixSet }
import ./sets/range_union { Piece, Union }
import ./value { Type, Value, set_type, type_of }

pub table Binary | symbol: Str {
  equal          | "=="
  not_equal      | "!="
  less           | "<"
  at_most        | "<="
  greater        | ">"
  at_least       | ">="
  member         | "in"
  not_member     | "not in"
  overlaps       | "overlaps"
  matches        | "matches"
  plus           | "+"
  minus          | "-"
}

pub table Unary | symbol: Str {
  negate        | "not"
  length        | ".length"
  other_than    | "!"
  optional      | "?"
  one_or_more   | "+"
  zero_or_more  | "*"
}

// These gather any number of parts into one value.
pub table Gather | noun: Str {
  set            | "a set"
  path           | "a path"
  sequence       | "a pattern"
  choice         | "a pattern"
}

// A sum or a difference doesn't fit in 64 bits.
pub data Overflow {}

pub fn Overflow.message(self) -> Text { "this doesn't fit in a 64-bit number" }

pub fn Binary.result_type(self, left: Type, right: Type) -> Type? {
  match (self, left, right) {
    (:equal | :not_equal, :pattern | :asn_set | :prefix_set, _) => none
    (:equal | :not_equal, _, _) if left == right => :bool
    (:less | :at_most | :greater | :at_least, :number, :number) => :bool
    (:member | :not_member, :asn, :asn_set | :path) => :bool
    (:member | :not_member, :community, :community_set) => :bool
    (:member | :not_member, :prefix, :prefix_set) => :bool
    (:overlaps, :path, :asn_set) | (:overlaps, :community_set, :community_set) => :bool
    (:matches, :path, :pattern) => :bool
    (:plus | :minus, :number, :number) => :number
    (:plus | :minus, :community_set, :community | :community_set) => :community_set
    (:minus, :path, :asn | :asn_set) => :path
    else => none
  }
}

// Returns none if the operator doesn't take such values.
pub fn Binary.apply(self, left: Value, right: Value) -> Value? {
  // What the checker allows can be worked out, and has the type that the checker said.
  claim if succeeds and @result_type(type_of(left), type_of(right)) is some(expected) {
    result is some(value) and type_of(value) == expected
  }

  // Only a sum or a difference that really doesn't fit fails.
  claim fails == match (self, left, right) {
    (:plus, :number(a), :number(b)) => not Int.min_value() <= a + b <= Int.max_value()
    (:minus, :number(a), :number(b)) => not Int.min_value() <= a - b <= Int.max_value()
    else => false
  }

  match (self, left, right) {
    (:equal, _, _) => :bool(try is_equal(left, right))
    (:not_equal, _, _) => :bool(not try is_equal(left, right))
    (:less, :number(a), :number(b)) => :bool(a < b)
    (:at_most, :number(a), :number(b)) => :bool(a <= b)
    (:greater, :number(a), :number(b)) => :bool(a > b)
    (:at_least, :number(a), :number(b)) => :bool(a >= b)
    (:member, _, _) => :bool(try is_member(left, right))
    (:not_member, _, _) => :bool(not try is_member(left, right))
    (:overlaps, :path(path), :asn_set(set)) => :bool(path.any(asn => set.has(asn)))
    (:overlaps, :community_set(a), :community_set(b)) => :bool(a.overlaps(b.value))
    (:matches, :path(path), :pattern(pattern)) => :bool(pattern.matches(path))
    (:plus, :number(a), :number(b)) => :number(a.checked_add(b) else fail Overflow {})
    (:minus, :number(a), :number(b)) => :number(a.checked_sub(b) else fail Overflow {})
    (:plus, :community_set(_), _) => communities_of([left, right])
    (:minus, :community_set(set), _) =>
      :community_set(Frozen.of(set.minus((try as_community_set(right)).value)))
    (:minus, :path(path), :asn(gone)) => :path(path.filter(asn => asn != gone))
    (:minus, :path(path), :asn_set(gone)) => :path(path.filter(asn => not gone.has(asn)))
    else => none
  }
}

fn is_equal(left: Value, right: Value) -> Bool? {
  match (left, right) {
    (:number(a), :number(b)) => a == b
    (:bool(a), :bool(b)) => a == b
    (:asn(a), :asn(b)) => a == b
    (:community(a), :community(b)) => a == b
    (:prefix(a), :prefix(b)) => a == b
    (:path(a), :path(b)) => a == b
    (:community_set(a), :community_set(b)) => a.equals(b.value)
    else => none
  }
}

fn is_member(item: Value, whole: Value) -> Bool? {
  match (item, whole) {
    (:asn(asn), :asn_set(set)) => set.has(asn)
    (:asn(asn), :path(path)) => path.has(asn)
    (:community(community), :community_set(set)) => set.has(community)
    (:prefix(prefix), :prefix_set(set)) => set.has(prefix)
    else => none
  }
}

pub fn Unary.result_type(self, operand: Type) -> Type? {
  match (self, operand) {
    (:negate, :bool) => :bool
    (:length, :path | :prefix) => :number
    (:other_than, :asn | :asn_set) => :pattern
    (:optional | :one_or_more | :zero_or_more, :asn | :asn_set | :pattern) => :pattern
    else => none
  }
}

pub fn Unary.apply(self, operand: Value) -> Value? {
  claim if @result_type(type_of(operand)) is some(expected) {
    result is some(value) and type_of(value) == expected
  }

  match (self, operand) {
    (:negate, :bool(holds)) => :bool(not holds)
    (:length, :path(path)) => :number(path.size)
    (:length, :prefix(prefix)) => :number(prefix.prefix_length)
    (:other_than, _) => :pattern(Frozen.of(Pattern.none_of(try as_asn_set(operand))))
    (:optional, _) => :pattern(Frozen.of((try as_pattern(operand)).optional()))
    (:one_or_more, _) => :pattern(Frozen.of((try as_pattern(operand)).repeated()))
    (:zero_or_more, _) => :pattern(Frozen.of((try as_pattern(operand)).repeated().optional()))
    else => none
  }
}

fn as_asn_set(value: Value) -> Union<AsnSet>? {
  match value {
    :asn(asn) => Union.single(AsnSet.single(asn))
    :asn_set(set) => set
    else => none
  }
}

fn as_community_set(value: Value) -> Frozen<CommunitySet>? {
  match value {
    :community(community) => Frozen.of(CommunitySet(Set.of([community])))
    :community_set(set) => set
    else => none
  }
}

fn as_prefix_set(value: Value) -> Union<PrefixSet>? {
  match value {
    :prefix(prefix) => Union.single(PrefixSet([PrefixRange.exactly(prefix)]))
    :prefix_set(set) => set
    else => none
  }
}

fn as_pattern(value: Value) -> Pattern? {
  if value is :pattern(pattern) { pattern.value } else { Pattern.one_of(try as_asn_set(value)) }
}

// The type of the whole, going by one of its parts. All the parts have to agree.
pub fn Gather.result_type(self, part: Type) -> Type? {
  match (self, part) {
    (:set, _) => set_type(part)
    (:path, :asn | :path) => :path
    (:sequence | :choice, :asn | :asn_set | :pattern) => :pattern
    else => none
  }
}

// An empty set, path or pattern is a literal, so there's always a part.
pub fn Gather.apply(self, parts: [Value]) -> Value? {
  require not parts.is_empty()
  claim if @result_type(type_of(parts[0])) is some(expected)
      and every part in parts { @result_type(type_of(part)) == expected } {
    result is some(value) and type_of(value) == expected
  }

  match (self, set_type(type_of(parts[0]))) {
    (:set, some(:asn_set)) => :asn_set(try union_of(parts, as_asn_set))
    (:set, some(:community_set)) => communities_of(parts)
    (:set, some(:prefix_set)) => :prefix_set(try union_of(parts, as_prefix_set))
    (:set, _) => none
    (:path, _) => path_of(parts)
    (:sequence, _) => :pattern(Frozen.of(Pattern.sequence(try patterns_of(parts))))
    (:choice, _) => :pattern(Frozen.of(Pattern.choice(try patterns_of(parts))))
  }
}

fn union_of<P: Piece>(parts: [Value], as_set: fn(Value) -> Union<P>?) -> Union<P>? {
  var all = List<Union<P>>()
  for part in parts { all.push(try as_set(part)) }
  Union.of(all)
}

fn communities_of(parts: [Value]) -> Value? {
  var all = List<Frozen<CommunitySet>>()
  for part in parts { all.push(try as_community_set(part)) }
  :community_set(community_set.union(all))
}

fn path_of(parts: [Value]) -> Value? {
  var whole = List<Asn>()
  for part in parts {
    match part {
      :asn(asn) => whole.push(asn)
      :path(path) => whole.extend(path)
      else => return none
    }
  }

  :path(whole)
}

fn patterns_of(parts: [Value]) -> List<Pattern>? {
  var patterns = List<Pattern>()
  for part in parts { patterns.push(try as_pattern(part)) }
  patterns
}
