// The policy language's types and values.
import addr
import ./pattern { Pattern }
import ./route { Asn, Community }
import ./sets/asn_set { AsnSet }
import ./sets/community_set { CommunitySet }
import ./sets/prefix_set { PrefixSet }
import ./sets/range_union { Union }
import ./source { Span }

// A type is written by its name. `noun` is for messages.
pub table Type  | noun: Str {
  number        | "a number"
  bool          | "a bool"
  asn           | "an asn"
  community     | "a community"
  prefix        | "a prefix"
  path          | "a path"
  pattern       | "a pattern"
  asn_set       | "an asn_set"
  community_set | "a community_set"
  prefix_set    | "a prefix_set"
}

// Sets and patterns can be large and are used for every route, so they're shared and not copied.
pub type Value =
  | number(Int)
  | bool(Bool)
  | asn(Asn)
  | community(Community)
  | prefix(addr.Net)
  | path(List<Asn>)
  | pattern(Frozen<Pattern>)
  | asn_set(Union<AsnSet>)
  | community_set(Frozen<CommunitySet>)
  | prefix_set(Union<PrefixSet>)

pub fn type_of(value: Value) -> Type {
  match value {
    :number(_) => :number
    :bool(_) => :bool
    :asn(_) => :asn
    :community(_) => :community
    :prefix(_) => :prefix
    :path(_) => :path
    :pattern(_) => :pattern
    :asn_set(_) => :asn_set
    :community_set(_) => :community_set
    :prefix_set(_) => :prefix_set
  }
}

// The type of set that can be made from a member, or a smaller set, of this type.
pub table set_type(member: Type) -> Type? {
  :asn or :asn_set             => :asn_set
  :community or :community_set => :community_set
  :prefix or :prefix_set       => :prefix_set
  else                         => none
}

pub fn empty_set(set: Type) -> Value? {
  match set {
    :asn_set => :asn_set(Union.single(AsnSet([])))
    :community_set => of_communities(Set())
    :prefix_set => :prefix_set(Union.single(PrefixSet([])))
    else => none
  }
}

pub fn of_communities(take members: Set<Community>) -> Value {
  :community_set(Frozen.of(CommunitySet(members)))
}

// The same value, as that of the constant expression at `span`. A set of ASes or prefixes is put in
// one piece. A set of communities is identified by the span, so no other may be given the same one
// (see `community_set.Origin`).
pub fn Value.as_constant(take self, span: Span) -> Value {
  match self {
    :asn_set(set) => :asn_set(set.merged())
    :community_set(set) => :community_set(community_set.as_constant(set, span))
    :prefix_set(set) => :prefix_set(set.merged())
    else => self
  }
}

// The value as a policy would write it. It's none for those that are better known by their names.
pub fn Value.text(self) -> Text? {
  match self {
    :number(number) => "{number}"
    :bool(holds) => "{holds}"
    :asn(asn) => "AS{asn}"
    :community(community) => community.text()
    :prefix(prefix) => "{prefix}"
    :path(path) => route.path_text(path)
    :community_set(set) => route.communities_text(set.members())
    :pattern(_) | :asn_set(_) | :prefix_set(_) => none
  }
}
