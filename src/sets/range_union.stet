// A set of AS numbers or of prefixes, which shares the sets that it was put together from. One such
// as `{bogons, parameter}` is made for every route, so making it mustn't take time in proportion to
// its size. Communities can also be subtracted and compared, so they have community_set.stet.

pub trait Piece: Owned {
  type Member
  has(self, member: Self.Member) -> Bool
  merge(pieces: [Frozen<Self>]) -> Self
}

// Without a limit, calls that each pass on `{set, set}` would double the pieces at every level.
const max_pieces = 64

// The pieces may overlap.
pub type Union<P: Piece> { pub readonly pieces: List<Frozen<P>> }

pub fn Union.single<P: Piece>(take piece: P) -> Union<P> { Union { pieces: [Frozen.of(piece)] } }

pub fn Union.of<P: Piece>(parts: [Union<P>]) -> Union<P> {
  all = Union { pieces: parts.flat_map(part => part.pieces) }
  if all.pieces.size > max_pieces { all.merged() } else { all }
}

pub fn Union.has<P: Piece>(self, member: P.Member) -> Bool {
  @pieces.any(piece => piece.value.has(member))
}

// The same set in one piece, which is the quickest to search. That takes time in proportion to its
// size, unless it's in one piece already.
pub fn Union.merged<P: Piece>(self) -> Union<P> {
  if @pieces.size == 1 { self } else { Union.single(P.merge(@pieces)) }
}
