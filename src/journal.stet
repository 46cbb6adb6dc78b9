// A route's attributes while policies work on them, with every change that was made or undone.
import ./route { Asn, Attributes, Community, Preference }
import ./source { Span }
import ./syntax { Attribute }

// A value for one of the attributes.
pub type Rewrite = preference(Preference) | path(List<Asn>) | communities(Set<Community>)

pub fn Rewrite.of(attributes: Attributes, attribute: Attribute) -> Rewrite {
  match attribute {
    :preference => :preference(attributes.preference)
    :path => :path(attributes.path)
    :communities => :communities(attributes.communities)
    :destination => panic("a policy can't rewrite the destination")
  }
}

table target(rewrite: Rewrite) -> Attribute {
  :preference(_)  => :preference
  :path(_)        => :path
  :communities(_) => :communities
}

// A change is kept until a decline undoes it. `undone_by` is the first one that did.
pub data Change { span: Span, before: Rewrite, after: Rewrite, undone_by: Span? = none }

pub type Journal {
  pub readonly original: Attributes,
  pub readonly current: Attributes,
  pub readonly changes: List<Change> = [],
}
  // The route is always what the kept changes make of it, and the discarded ones play no part.
  claim identical(@current, replay(@original, @changes))

// A point that a journal can be rolled back to.
pub type Savepoint { pub readonly attributes: Attributes, pub readonly change_count: Size }

pub spec fn replay(start: Attributes, changes: [Change]) -> Attributes {
  last = changes.last() else return start
  before = replay(start, changes[..changes.size - 1])
  if last.undone_by is none { rewritten(before, last.after) } else { before }
}

pub spec fn rewritten(attributes: Attributes, rewrite: Rewrite) -> Attributes {
  match rewrite {
    :preference(preference) => Attributes { ..attributes, preference }
    :path(path) => Attributes { ..attributes, path }
    :communities(communities) => Attributes { ..attributes, communities }
  }
}

// The value that a rewrite takes the place of.
pub spec fn replaced(attributes: Attributes, rewrite: Rewrite) -> Rewrite {
  match rewrite {
    :preference(_) => :preference(attributes.preference)
    :path(_) => :path(attributes.path)
    :communities(_) => :communities(attributes.communities)
  }
}

// Whether this journal is `earlier` with more changes after it, and none of the old ones touched.
pub spec fn Journal.continues(self, earlier: Journal) -> Bool {
  identical(@original, earlier.original)
    and earlier.changes.size <= @changes.size
    and identical(@changes[..earlier.changes.size], earlier.changes)
}

pub fn Journal.new(attributes: Attributes) -> Journal {
  Journal { original: attributes, current: attributes }
}

pub fn Journal.record(edit self, span: Span, take after: Rewrite) {
  claim @continues(old self) and @changes.size == old @changes.size + 1
  claim identical(@current, rewritten(old @current, old after))

  // The new change is kept, and shows what the attribute was before and after it.
  claim @changes.last() is some(change)
    and change.span == span
    and change.undone_by is none
    and identical(change.after, old after)
    and identical(change.before, replaced(old @current, old after))

  before: Rewrite = match after {
    :preference(preference) => :preference(replace(edit @current.preference, preference))
    :path(path) => :path(replace(edit @current.path, path))
    :communities(communities) => :communities(replace(edit @current.communities, communities))
  }

  @changes.push(Change { span, before, after })
}

// Visits the changes to an attribute that no decline undid, in the order that they were made.
pub fn Journal.each_kept_change(self, attribute: Attribute, visit: fn(Change)) {
  for change in @changes {
    if change.undone_by is none and target(change.after) == attribute { visit(change) }
  }
}

pub fn Journal.savepoint(self) -> Savepoint {
  Savepoint { attributes: @current, change_count: @changes.size }
}

// Undoes every change since the savepoint, on account of the decline at `cause`.
pub fn Journal.roll_back(edit self, savepoint: Savepoint, cause: Span) {
  proved require savepoint.change_count <= @changes.size
    and identical(savepoint.attributes, replay(@original, @changes[..savepoint.change_count]))

  claim identical(@current, savepoint.attributes) and identical(@original, old @original)
  claim @changes.size == old @changes.size
  claim identical(@changes[..savepoint.change_count], (old @changes)[..savepoint.change_count])

  // A change that was already discarded still names the decline that did that.
  claim every i in savepoint.change_count..@changes.size {
    identical(@changes[i], Change {
      ..(old @changes)[i],
      undone_by: (old @changes)[i].undone_by else cause,
    })
  }

  for at in savepoint.change_count..@changes.size {
    if @changes[at].undone_by is none { @changes[at].undone_by = cause }
  }

  @current = savepoint.attributes
}
