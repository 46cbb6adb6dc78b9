// A set of communities. One such as `ours - keep` is made and tested for every route, so neither
// may take time in proportion to the size of `ours`. A program's large sets are therefore cut into
// blocks, and so is any set that's made from one. All the others just list their members.
part community_blocks

import bitset { BitSet }
import ../route { Community }
import ../source { Span }

type Form = listed(Set<Community>) | cut(BlockSet)

// A set is never changed. A sum or a difference is a new one, with neither `uncut` nor `origin`.
pub type CommunitySet {
  form: Form,
  uncut: Frozen<CommunitySet>? = none,  // the set that it was cut from, which is quicker to list
  pub readonly origin: Origin? = none,
}

// Identifies a constant set by the expression that first made it, so that its uses can be matched
// up without comparing their members. Within a program, sets with one origin have the same members:
// - A span includes its file, and no two expressions that make sets of communities share one.
// - The checker works out each expression once, and makes at most one constant of it. That's its
//   value, or for a set such as `{1:1, 1:2, parameter}`, the members that are known.
// - No set with other members inherits an origin.
pub type Origin = Span

pub fn CommunitySet.new(take members: Set<Community>) -> CommunitySet {
  CommunitySet { form: :listed(members) }
}

// The set as the value of the constant expression at `span`. If that only passes on an earlier
// constant, as a name does, the set keeps its origin and is still shared.
pub fn as_constant(take set: Frozen<CommunitySet>, span: Span) -> Frozen<CommunitySet> {
  if set.origin is not none { return set }
  Frozen.of(CommunitySet { ..set.into_owned(), origin: span })
}

// The same sets, cut into blocks. Cut sets that are used together have to come from one call.
pub fn in_blocks(sets: [Frozen<CommunitySet>]) -> List<Frozen<CommunitySet>> {
  partition = Frozen.of(Partition(sets))
  sets.map(set => {
    Frozen.of(CommunitySet { form: :cut(BlockSet(partition, set.members())), uncut: set })
  })
}

pub fn CommunitySet.has(self, community: Community) -> Bool {
  match @form {
    :listed(members) => members.has(community)
    :cut(set) => set.has(community)
  }
}

// For a set that's cut, this alone takes time in proportion to its size.
pub fn CommunitySet.members(self) -> Set<Community> {
  if @uncut is some(same) { return same.members() }
  match @form {
    :listed(members) => members
    :cut(set) => set.members()
  }
}

pub fn CommunitySet.has_more_than(self, limit: Size) -> Bool {
  match @form {
    :listed(members) => members.size > limit
    :cut(set) => set.has_more_than(limit)
  }
}

pub fn union(parts: [Frozen<CommunitySet>]) -> Frozen<CommunitySet> {
  require not parts.is_empty()

  if parts is [only] { return only }
  var form = parts[0].form
  for part in parts[1..] { form.add_all(part.form) }
  Frozen.of(CommunitySet { form })
}

fn Form.add_all(edit self, other: Form) {
  match edit self {
    :listed(members) => match other {
      :listed(added) => members.add_all(added)
      :cut(added) => {
        var sum = added
        sum.add_each(members)
        self = :cut(sum)
      }
    }
    :cut(set) => match other {
      :listed(added) => set.add_each(added)
      :cut(added) => set = set.plus(added)
    }
  }
}

pub fn CommunitySet.minus(self, other: CommunitySet) -> CommunitySet {
  match (@form, other.form) {
    (:listed(members), _) => CommunitySet(members.filter(each => not other.has(each)))
    (:cut(set), :listed(removed)) => {
      var rest = set
      rest.remove_each(removed)
      CommunitySet { form: :cut(rest) }
    }
    (:cut(set), :cut(removed)) => CommunitySet { form: :cut(set.minus(removed)) }
  }
}

pub fn CommunitySet.overlaps(self, other: CommunitySet) -> Bool {
  match (@form, other.form) {
    (:listed(many), :listed(few)) if few.size < many.size => other.overlaps(self)
    (:listed(members), _) => members.any(each => other.has(each))
    (:cut(_), :listed(_)) => other.overlaps(self)
    // Both may be too large to go through, but subtracting works on whole blocks. They overlap
    // exactly when this set loses something by that.
    (:cut(_), :cut(_)) => not @is_within(@minus(other))
  }
}

pub fn CommunitySet.equals(self, other: CommunitySet) -> Bool {
  @is_within(other) and other.is_within(self)
}

fn CommunitySet.is_within(self, other: CommunitySet) -> Bool {
  match @form {
    :listed(members) => members.all(each => other.has(each))
    :cut(_) => not @minus(other).has_more_than(0)
  }
}
