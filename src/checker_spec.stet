// What the checker's claims say of its state. None of this is built.
part of checker

// Whether each signature is that of a declared policy.
spec fn Checker.knows_signatures(self) -> Bool {
  every name, parameters in @signatures {
    any policy in @typer.context.declared.policies {
      policy.name.text == name and policy.parameters == parameters
    }
  }
}

// Whether this is `earlier`, with at most some more problems and calls.
spec fn Checker.continues(self, earlier: Checker) -> Bool {
  @typer.continues(earlier.typer)
    and identical(@signatures, earlier.signatures)
    and every call in earlier.calls { @has_noted(call.text) }
}

spec fn Checker.has_noted(self, callee: Text) -> Bool { @calls.any(call => call.text == callee) }

// Whether the search for circles will see every call in the block.
spec fn Checker.has_noted_calls(self, block: [Statement]) -> Bool {
  every callee: Text {
    if has_call(block, callee) { @has_noted(callee) }
  }
}

// Whether the node stands for the policy, with all of its calls.
spec fn is_node_of(node: Node, policy: Policy) -> Bool {
  node.name == policy.name.text and every callee: Text {
    if has_call(policy.body, callee) { node.uses.any(used => used.text == callee) }
  }
}

// Whether it has found nothing wrong so far, and can be believed.
spec fn Checker.is_clean(self) -> Bool { @typer.is_clean() and @knows_signatures() }

// Whether the only names in scope are those of constants, apart from the parameters in `except`.
spec fn Checker.knows_only_constants(self, except: [Text]) -> Bool {
  every name, binding in @typer.names {
    except.has(name) or Context { declared: @typer.context.declared }.declares(name, binding.holds)
  }
}
