// Makes up well-typed expressions of every type, and writes them into two policy files. It uses
// none of the real code.
import random

pub type Kind =
  | number
  | bool
  | asn
  | community
  | prefix
  | path
  | pattern
  | asn_set
  | community_set
  | prefix_set

// ASes and communities are numbers from 0 to 2, and a prefix is a position in `prefixes`. One of
// them is held in the same way as a set or a path of them.
pub type Datum = number(Int) | truth(Bool) | items(List<Int>) | shape(Shape)

pub type Shape =
  | one_of(List<Int>)
  | none_of(List<Int>)
  | then(Shape, Shape)
  | either(Shape, Shape)
  | repeat(Text, Shape)

pub const prefixes: List<Text> = ["10.0.0.0/8", "10.0.0.0/16", "0.0.0.0/0", "::/0"]

const prefix_ranges: List<(Text, List<Int>)> = [
  ("10.0.0.0/8 orlonger", [0, 1]),
  ("0.0.0.0/0 length 0..8", [0, 2]),
  ("::/0 orlonger", [3]),
]

// Where a piece of source begins, such as "p:3", and its words.
pub data Quote { place: Text, text: Text }
pub data Term { kind: Kind, quote: Quote, form: Form }

pub type Form =
  | literal(Datum)
  | constant(Term)
  | variable(Text)  // This is a parameter, or one of the route's attributes.
  | gather(List<Term>)
  | unary(Text, Term)
  | binary(Text, Term, Term)

pub const attributes: List<(Text, Kind, Form)> = [
  ("destination", :prefix, :variable("destination")),
  ("preference", :number, :variable("preference")),
  ("path", :path, :variable("path")),
  ("communities", :community_set, :variable("communities")),
]

pub const comparisons: List<(Kind, Text, Kind)> = [
  (:number, "< <= > >= == !=", :number),
  (:number, "< <= > >=", :number),
  (:bool, "== !=", :bool),
  (:asn, "== !=", :asn),
  (:asn, "in not_in", :asn_set),
  (:asn, "in not_in", :path),
  (:community, "== !=", :community),
  (:community, "in not_in", :community_set),
  (:prefix, "== !=", :prefix),
  (:prefix, "in not_in", :prefix_set),
  (:path, "== !=", :path),
  (:path, "overlaps", :asn_set),
  (:path, "matches", :pattern),
  (:path, "matches", :pattern),
  (:community_set, "== != overlaps", :community_set),
]

// `names` has what an expression may read. `words` has all that's been written, each with its
// place.
pub data Author {
  rng: random.Rng,
  names: List<(Text, Kind, Form)> = [],
  file_names: List<Text> = ["p", "q"],
  texts: List<Text> = ["", ""],
  file: Size = 0,
  words: List<Quote> = [],
}

pub fn Author.pick(edit self, options: Str) -> Text {
  words = options.words().list()
  words[@rng.below(words.size)].replace("_", " ")
}

pub fn Author.kind(edit self) -> Kind { Kind.all[@rng.below(Kind.all.size)] }

pub fn Author.pick_file(edit self) { @file = @rng.below(@file_names.size) }

pub fn Author.place(self) -> Text { "{@file_names[@file]}:{@texts[@file].count("\n") + 1}" }

pub fn Author.new_line(edit self) {
  @texts[@file].add(if @rng.below(8) == 0 { " # }\n\n" } else { "\n" })
}

// Now and then it begins a line, so that a statement's parts are on different ones.
pub fn Author.write(edit self, text: Str) {
  if @rng.below(6) == 0 { @new_line() }
  @texts[@file].add(" {text}")
  @words.push(Quote { place: @place(), text })
}

pub fn Author.since(self, start: Size) -> Quote {
  Quote { place: @words[start].place, text: @words[start..].map(word => word.text).join(" ") }
}

// Declares some constants, each of which may use those before it.
pub fn Author.constants(edit self) {
  for at in 0..8 {
    kind = @kind()
    @pick_file()
    @write("let c{at}: {kind.name} =")
    definition = @term(kind, 2)
    @names.push(("c{at}", kind, :constant(definition)))
  }
}

// At depth 0, it has no operator.
pub fn Author.term(edit self, kind: Kind, depth: Int) -> Term {
  start = @words.size
  is_simple = depth <= 0 or @rng.below(if kind is :bool | :pattern { 8 } else { 2 }) == 0
  form = if is_simple { @name(kind) else @literal(kind) } else { @compound(kind, depth - 1) }
  Term { kind, quote: @since(start), form }
}

// Usually writes a name of this kind, if there is one. Later names are likelier.
fn Author.name(edit self, kind: Kind) -> Form? {
  known = @names.filter(each => each.1 == kind)
  if known.is_empty() or @rng.below(4) == 0 { return none }
  (name, _, form) = known[max(@rng.below(known.size), @rng.below(known.size))]
  @write(name)
  form
}

fn Author.literal(edit self, kind: Kind) -> Form {
  (n, prefix) = (@rng.below(3), @rng.below(prefixes.size))
  written: (Text, Datum) = match kind {
    :number => ("{n}", :number(n))
    :bool => ("{n > 0}", :truth(n > 0))
    :asn => ("AS{n}", :items([n]))
    :community => ("1:{n}", :items([n]))
    :prefix => (prefixes[prefix], :items([prefix]))
    :path => if n == 0 { ("[]", :items([])) } else { ("[AS{n}]", :items([n])) }
    :pattern => ("/AS{n} .*/", :shape(:then(:one_of([n]), :repeat("*", :none_of([])))))
    :asn_set => ("AS{n}..AS{n + 1}", :items([n, n + 1]))
    :community_set => ("\{1:{n}}", :items([n]))
    :prefix_set => (prefix_ranges[n].0, :items(prefix_ranges[n].1))
  }

  @write(written.0)
  :literal(written.1)
}

fn Author.compound(edit self, kind: Kind, depth: Int) -> Form {
  is_heads = @rng.below(2) == 0
  match kind {
    :bool => @condition(depth)
    :number if @rng.below(6) == 0 and @names.has(attributes[1]) => @huge_sum()
    :number if is_heads => @binary(:number, "+ + -", :number, 0)
    :number => {
      operand = @term(if @rng.below(4) == 0 { :prefix } else { :path }, 0)
      @write(". length")
      :unary("length", operand)
    }
    :path if is_heads => @gather("[", [:asn, :path], "]", depth)
    :path => @binary(:path, "-", if @rng.below(2) == 0 { :asn } else { :asn_set }, 0)
    :community_set if is_heads =>
      @binary(kind, "+ -", if @rng.below(2) == 0 { :community } else { kind }, 0)
    :community_set => @set(:community, kind, depth)
    :asn_set => @set(:asn, kind, depth)
    :prefix_set => @set(:prefix, kind, depth)
    :pattern => @pattern("/", "/", depth)
    :asn | :community | :prefix => @literal(kind)
  }
}

// This is out of a preference's range, or overflows, unless the route's preference is 0. It reads
// the route, since the checker would refuse a constant that overflows.
fn Author.huge_sum(edit self) -> Form {
  huge = if @rng.below(2) == 0 { 4294967295 } else { Int.max_value() }
  start = @words.size
  @write("preference")
  left = Term { kind: :number, quote: @since(start), form: :variable("preference") }
  @write("+")
  @write("{huge}")
  :binary("+", left, Term {
    kind: :number,
    quote: @since(start + 2),
    form: :literal(:number(huge)),
  })
}

fn Author.condition(edit self, depth: Int) -> Form {
  match @rng.below(5) {
    0 if depth > 0 => {
      @write("not")
      :unary("not", @term(:bool, depth))
    }
    1 if depth > 0 => {
      @write("(")
      form = @binary(:bool, "and or", :bool, depth)
      @write(")")
      form
    }
    else => {
      (left, operators, right) = comparisons[@rng.below(comparisons.size)]
      @binary(left, operators, right, if left is :bool { 0 } else { 2 })
    }
  }
}

fn Author.binary(edit self, left: Kind, operators: Str, right: Kind, depth: Int) -> Form {
  first = @term(left, depth)
  operator = @pick(operators)
  @write(operator)
  :binary(operator, first, @term(right, depth))
}

fn Author.set(edit self, member: Kind, whole: Kind, depth: Int) -> Form {
  kinds = List.filled_by(@rng.below(3), _ => if @rng.below(2) == 0 { member } else { whole })
  @gather("\{", kinds, "}", depth)
}

pub fn Author.terms(edit self, kinds: [Kind], depth: Int) -> List<Term> {
  var terms = List<Term>()
  for kind in kinds {
    if not terms.is_empty() { @write(",") }
    terms.push(@term(kind, depth))
  }

  terms
}

fn Author.gather(edit self, open: Str, kinds: [Kind], close: Str, depth: Int) -> Form {
  @write(open)
  parts = @terms(kinds, depth)
  @write(close)
  :gather(parts)
}

fn Author.pattern(edit self, open: Str, close: Str, depth: Int) -> Form {
  @write(open)
  first = @piece(depth)
  operator = @pick("then then |")
  if operator == "|" { @write(operator) }
  second = @piece(depth)
  @write(close)
  :binary(operator, first, second)
}

fn Author.piece(edit self, depth: Int) -> Term {
  start = @words.size
  form: Form = match @rng.below(6) {
    0 => :gather([@term(:asn, 0)])
    1 => :gather([@term(:asn_set, depth)])
    2 => {
      @write("!")
      :unary("!", @term(:asn_set, depth))
    }
    3 if depth > 0 => @pattern("(", ")", depth - 1)
    else => @name(:pattern) else {
      @write(".")
      :literal(:shape(:none_of([])))
    }
  }

  once = Term { kind: :pattern, quote: @since(start), form }
  if @rng.below(3) == 0 { return once }
  symbol = @pick("* * + ?")
  @write(symbol)
  Term { kind: :pattern, quote: @since(start), form: :unary(symbol, once) }
}
