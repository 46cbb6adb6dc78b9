// A set that shares the sets that it was put together from. One such as `{bogons, parameter}` is
// made for every route, so making it mustn't take time in proportion to its size.

pub trait Piece: Owned {
  type Member
  has(self, member: Self.Member) -> Bool
  merge(pieces: [Frozen<Self>]) -> Self
}

// Without a limit, calls that each pass on `{set, set}` would double the pieces at every level.
const max_pieces = 64

// The pieces may overlap.
pub type Union<P: Piece> { pub readonly pieces: List<Frozen<P>> }

pub fn Union.single<P: Piece>(take piece: P) -> Union<P> { Union { pieces: [Frozen.of(piece)] } }

pub fn Union.of<P: Piece>(parts: [Union<P>]) -> Union<P> {
  all = Union { pieces: parts.flat_map(part => part.pieces) }
  if all.pieces.size > max_pieces { all.merged() } else { all }
}

pub fn Union.has<P: Piece>(self, member: P.Member) -> Bool {
  @pieces.any(piece => piece.value.has(member))
}

// All the members together, which takes time unless there's just one piece.
pub fn Union.whole<P: Piece>(self) -> Frozen<P> {
  if @pieces is [only] { only } else { Frozen.of(P.merge(@pieces)) }
}

// The same set in one piece, which is the quickest to search.
pub fn Union.merged<P: Piece>(self) -> Union<P> { Union { pieces: [@whole()] } }
