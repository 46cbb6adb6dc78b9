// A plain model of what README.md says that expressions mean.
import ./random_terms { Datum, Shape, Term, prefixes }

// The route's attributes and a policy's arguments, by their names.
pub type Variables = Map<Text, Datum>

// A route can't be evaluated any further.
pub data Failure { place: Text, message: Text }

pub fn route(destination: Int, preference: Int, path: [Int], tags: [Int]) -> Variables {
  var variables = Variables()
  variables["destination"] = :items([destination])
  variables["preference"] = :number(preference)
  variables["path"] = :items(copy path)
  variables["communities"] = :items(copy tags)
  variables
}

pub fn value(term: Term, variables: Variables) -> Datum {
  found: Datum = match term.form {
    :literal(datum) => datum
    :constant(definition) => value(definition, variables)
    :variable(name) => variables.get(name) else panic("it's in scope")
    :gather(parts) => :items(parts.flat_map(part => items(value(part, variables))))
    :unary("not", operand) => :truth(not truth(value(operand, variables)))
    :unary("length", operand) => :number(length(operand, items(value(operand, variables))))
    :unary("!", operand) => :shape(:none_of(items(value(operand, variables))))
    :unary(symbol, operand) => :shape(:repeat(symbol, shape(value(operand, variables))))
    :binary("and", a, b) => :truth(truth(value(a, variables)) and truth(value(b, variables)))
    :binary("or", a, b) => :truth(truth(value(a, variables)) or truth(value(b, variables)))
    :binary(operator, a, b) => apply(operator, value(a, variables), value(b, variables))
      else fail Failure { place: term.quote.place, message: "this doesn't fit in a 64-bit number" }
  }

  if term.kind is :community_set { :items(Set.of(items(found)).keys().sorted()) } else { found }
}

fn length(operand: Term, found: [Int]) -> Int {
  if operand.kind is :path { return found.size }
  prefixes[found[0]].split('/').last()?.to_int() else panic("a prefix has a length")
}

// Returns none for an overflow.
fn apply(operator: Str, a: Datum, b: Datum) -> Datum? {
  match (operator, a, b) {
    ("==", _, _) => :truth(a == b)
    ("!=", _, _) => :truth(a != b)
    ("<", :number(x), :number(y)) => :truth(x < y)
    ("<=", :number(x), :number(y)) => :truth(x <= y)
    (">", :number(x), :number(y)) => :truth(x > y)
    (">=", :number(x), :number(y)) => :truth(x >= y)
    ("+", :number(x), :number(y)) => :number(try x.checked_add(y))
    ("-", :number(x), :number(y)) => :number(try x.checked_sub(y))
    ("+", :items(xs), :items(ys)) => :items(xs + ys)
    ("-", :items(xs), :items(ys)) => :items(xs.filter(x => not ys.has(x)))
    ("in" | "overlaps", :items(xs), :items(ys)) => :truth(xs.any(x => ys.has(x)))
    ("not in", :items(xs), :items(ys)) => :truth(not ys.has(xs[0]))
    ("matches", :items(path), _) => :truth(ends(shape(b), path, [0]).has(path.size))
    ("then", _, _) => :shape(:then(shape(a), shape(b)))
    ("|", _, _) => :shape(:either(shape(a), shape(b)))
    else => panic("the model has no such operator")
  }
}

// Where in the path a match can end, if it begins at one of `starts`.
fn ends(pattern: Shape, path: [Int], starts: [Int]) -> List<Int> {
  found = match pattern {
    :one_of(asns) => starts.filter(at => at < path.size and asns.has(path[at])).map(at => at + 1)
    :none_of(asns) =>
      starts.filter(at => at < path.size and not asns.has(path[at])).map(at => at + 1)
    :then(a, b) => ends(b, path, ends(a, path, starts))
    :either(a, b) => ends(a, path, starts) + ends(b, path, starts)
    :repeat("?", a) => ends(a, path, starts) + starts
    :repeat(symbol, a) => {
      var reached = ends(a, path, starts)
      loop {
        further = ends(a, path, reached).filter(at => not reached.has(at))
        if further.is_empty() { break }
        reached += further
      }

      if symbol == "*" { reached + starts } else { reached }
    }
  }

  Set.of(found).keys()
}

pub fn number(datum: Datum) -> Int {
  if datum is :number(found) { found } else { panic("it isn't a number") }
}

pub fn truth(datum: Datum) -> Bool {
  if datum is :truth(found) { found } else { panic("it isn't a bool") }
}

pub fn items(datum: Datum) -> List<Int> {
  if datum is :items(found) { found } else { panic("it has no items") }
}

fn shape(datum: Datum) -> Shape {
  if datum is :shape(found) { found } else { :one_of(items(datum)) }
}

// How an explanation writes a value. It doesn't for those that are better known by their names.
pub fn written(kind: random_terms.Kind, datum: Datum) -> Text? {
  match kind {
    :number => "{number(datum)}"
    :bool => "{truth(datum)}"
    :asn => "AS{items(datum)[0]}"
    :community => "1:{items(datum)[0]}"
    :prefix => prefixes[items(datum)[0]]
    :path => "[{items(datum).map(asn => "AS{asn}").join(", ")}]"
    :community_set => "\{{items(datum).map(tag => "1:{tag}").join(", ")}}"
    :pattern | :asn_set | :prefix_set => none
  }
}

pub fn attribute_text(attributes: Variables, name: Str) -> Text {
  (_, kind, _) =
    random_terms.attributes.first_where(each => each.0 == name) else panic("a route has it")
  written(kind, attributes.get(name) else panic("a route has it")) else panic("it's shown")
}
