// A candidate route, and the values that it's made of.
import addr
import ./source { Span }

// The number of an autonomous system, which is one of the networks on a path.
pub type Asn = u32
pub type Preference = u32

// A multi-exit discriminator, by which a neighbor says which of its routes to use. Lower is better.
pub type Med = u32

pub data Community { high: u16, low: u16 }

// The parts of a route that a policy can rewrite. A path starts with the nearest network.
pub data Attributes { preference: Preference, path: List<Asn>, communities: Set<Community> }

// The route as it arrived. Its med isn't among the attributes, since no policy may see it.
pub data Route { name: Text, destination: addr.Net, med: Med, attributes: Attributes, span: Span }

// The network that it was learned from. Routes with an empty path share the neighbor `none`.
pub fn Route.neighbor(self) -> Asn? { @attributes.path.first() }

// Reads digits such as "64500".
pub fn parse_u32(digits: Str) -> u32? { u32.of(try digits.parse_digits(10)) }

// Reads a prefix such as "192.0.2.0/24". A length that's left out is a mistake, and not a /32.
pub fn parse_prefix(word: Str) -> addr.Net? {
  if word.has('/') { addr.parse_net(word) } else { none }
}

// Reads a community such as "64500:100".
pub fn parse_community(word: Str) -> Community? {
  (high, some(low)) = word.cut(':') else return none
  Community { high: try u16.of(try parse_u32(high)), low: try u16.of(try parse_u32(low)) }
}

pub fn Community.text(self) -> Text { "{@high}:{@low}" }

pub fn path_text(path: [Asn]) -> Text { "[{path.map(asn => "AS{asn}").join(", ")}]" }

pub fn communities_text(communities: Set<Community>) -> Text {
  in_order = communities.keys().sorted_by(community => (community.high, community.low))
  "\{{in_order.map(community => community.text()).join(", ")}}"
}

pub fn Attributes.text(self) -> Text {
  "preference {@preference}, path {path_text(@path)}, communities {communities_text(@communities)}"
}
