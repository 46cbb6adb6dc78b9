type Hop = u32 where it < 3

type Shape =
  | one(Hop)
  | other_than(Hop)
  | any_one
  | empty
  | then(Shape, Shape)
  | either(Shape, Shape)
  | one_of_three(Shape, Shape, Shape)
  | optional(Shape)
  | repeated(Shape)

fn build(shape: Shape) -> Pattern {
  match shape {
    :one(hop) => Pattern.one_of(Union.single(AsnSet.single(hop)))
    :other_than(hop) => Pattern.none_of(Union.single(AsnSet.single(hop)))
    :any_one => Pattern.any_one()
    :empty => Pattern.sequence([])
    :then(a, b) => Pattern.sequence([build(a), build(b)])
    :either(a, b) => Pattern.choice([build(a), build(b)])
    :one_of_three(a, b, c) => Pattern.choice([build(a), build(b), build(c)])
    :optional(a) => build(a).optional()
    :repeated(a) => build(a).repeated()
  }
}

// The definition of each operator, which tries every way to cut the path.
fn fits(shape: Shape, path: [Asn]) -> Bool {
  match shape {
    :one(hop) => path.size == 1 and path[0] == hop
    :other_than(hop) => path.size == 1 and path[0] != hop
    :any_one => path.size == 1
    :empty => path.is_empty()
    :then(a, b) => any cut in 0..=path.size { fits(a, path[..cut]) and fits(b, path[cut..]) }
    :either(a, b) => fits(a, path) or fits(b, path)
    :one_of_three(a, b, c) => fits(a, path) or fits(b, path) or fits(c, path)
    :optional(a) => path.is_empty() or fits(a, path)
    :repeated(a) => fits(a, path)
      or any cut in 1..path.size { fits(a, path[..cut]) and fits(shape, path[cut..]) }
  }
}

test "a pattern matches the short paths that its definition says" (shape: Shape) {
  pattern = build(shape)
  var paths: List<List<Asn>> = [[]]
  for at in 0..13 {
    for hop in 0..3 { paths.push(paths[at] + [u32(hop)]) }
  }

  for path in paths { expect pattern.matches(path) == fits(shape, path) }
}

test "nested repeats don't make a long path slow" {
  var pattern = Pattern.any_one()
  for _ in 0..20 { pattern = pattern.optional().repeated() }
  expect not Pattern.sequence([pattern, build(:one(2))]).matches(List.filled(2000, u32(1)))
}
