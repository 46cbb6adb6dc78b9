// Cuts the large constant sets of communities in checked policies into blocks.
import ./community_set { CommunitySet, Origin }
import ../syntax { Expression, Policy, Statement }

// A set up to this size is quick enough to go through for every route.
const max_small_size = 16

pub fn cut(edit policies: List<Policy>) {
  // A constant may be used in many places, but is only cut once.
  var large = Map<Origin, Frozen<CommunitySet>>()
  for edit policy in policies {
    each_set(edit policy.body, (edit set) => {
      if set.has_more_than(max_small_size) { large[origin(set.value)] = set }
    })
  }

  in_blocks = community_set.in_blocks(large.values())
  for edit policy in policies {
    each_set(edit policy.body, (edit set) => {
      if large.position(origin(set.value)) is some(at) { set = in_blocks[at] }
    })
  }
}

fn origin(set: CommunitySet) -> Origin {
  set.origin else panic("the checker gives each constant one")
}

fn each_set(edit block: List<Statement>, visit: fn(edit Frozen<CommunitySet>)) {
  for edit statement in block {
    match edit statement {
      :assign(assignment) => each_set_in(edit assignment.value, visit)
      :branch(branches, otherwise) => {
        for edit branch in branches {
          each_set_in(edit branch.condition, visit)
          each_set(edit branch.body, visit)
        }

        each_set(edit otherwise, visit)
      }
      :call(call) => {
        for edit argument in call.arguments { each_set_in(edit argument, visit) }
        for edit handler in call.handlers { each_set(edit handler.body, visit) }
      }
      :decide(_, _) => {}
    }
  }
}

fn each_set_in(edit expression: Expression, visit: fn(edit Frozen<CommunitySet>)) {
  match edit expression.form {
    :literal(:community_set(set)) => visit(edit set)
    :literal(_) | :empty_set | :attribute(_) | :name(_) => {}
    :unary(_, operand) => each_set_in(edit operand, visit)
    :binary(_, left, right) => {
      each_set_in(edit left, visit)
      each_set_in(edit right, visit)
    }
    :gather(_, parts) | :logic(_, parts) => for edit part in parts { each_set_in(edit part, visit) }
  }
}
