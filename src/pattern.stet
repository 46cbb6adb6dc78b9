// Path patterns, which are regular expressions whose letters are AS numbers.
//
// A pattern is a list of steps, as in Thompson's construction. All the ways through it are followed
// at once, so a match takes time in proportion to the pattern's size times the path's length.
import ./route { Asn }
import ./sets/asn_set { AsnSet }
import ./sets/range_union { Union }

// Distances are relative, so that patterns can be joined as they are. A fork goes on both to the
// next step and to the one at its distance.
type Step = one_of(Union<AsnSet>) | none_of(Union<AsnSet>) | fork(Int) | jump(Int)

pub type Pattern { steps: List<Step> }

pub fn Pattern.one_of(take set: Union<AsnSet>) -> Pattern { Pattern { steps: [:one_of(set)] } }
pub fn Pattern.none_of(take set: Union<AsnSet>) -> Pattern { Pattern { steps: [:none_of(set)] } }
pub fn Pattern.any_one() -> Pattern { Pattern.none_of(Union.single(AsnSet([]))) }

pub fn Pattern.sequence(parts: [Pattern]) -> Pattern {
  Pattern { steps: parts.flat_map(part => part.steps) }
}

pub fn Pattern.choice(options: [Pattern]) -> Pattern {
  require not options.is_empty()

  size = options.sum(option => option.steps.size + 2) - 2
  var steps = List<Step>()
  for option in options[..options.size - 1] {
    steps.push(:fork(option.steps.size + 2))
    steps.extend(option.steps)
    steps.push(:jump(size - steps.size))
  }

  steps.extend(options[options.size - 1].steps)
  Pattern { steps }
}

pub fn Pattern.optional(self) -> Pattern { Pattern.choice([self, Pattern { steps: [] }]) }

pub fn Pattern.repeated(self) -> Pattern {
  var steps = @steps
  steps.push(:fork(-@steps.size))
  Pattern { steps }
}

// Whether the pattern matches the whole path.
pub fn Pattern.matches(self, path: [Asn]) -> Bool {
  var reached = @reach([0])
  for asn in path {
    var next = List<Int>()
    for at, step in @steps {
      if reached[at] and step.consumes(asn) { next.push(at + 1) }
    }

    reached = @reach(next)
  }

  reached[@steps.size]
}

fn Step.consumes(self, asn: Asn) -> Bool {
  match self {
    :one_of(set) => set.has(asn)
    :none_of(set) => not set.has(asn)
    :fork(_) | :jump(_) => false
  }
}

// Flags the steps that can be reached from these without consuming anything. The last flag is for
// the end of the pattern.
fn Pattern.reach(self, take pending: List<Int>) -> List<Bool> {
  var reached = List.filled(@steps.size + 1, false)
  while pending.pop() is some(at) {
    if reached[at] { continue }
    reached[at] = true
    step = @steps.get(at) else continue
    match step {
      :fork(distance) => pending.extend([at + 1, at + distance])
      :jump(distance) => pending.push(at + distance)
      :one_of(_) | :none_of(_) => {}
    }
  }

  reached
}
