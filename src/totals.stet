// Counts a comparison's destinations by their kind, and the moves by their old and new winners.
import ./comparison { Comparison, Kind }
import ./contest { Contest }

pub type Totals { by_kind: Map<Kind, Int> = Map(), moves: Map<(Text, Text), Int> = Map() }
  // Each move is listed under one pair.
  claim @moves.values().sum() == (@by_kind.get(:moved) else 0)

pub fn Totals.new() -> Totals {
  claim every kind: Kind { result.count(kind) == 0 }

  Totals {}
}

pub fn Totals.count(self, kind: Kind) -> Int { @by_kind.get(kind) else 0 }

pub fn Totals.total(self) -> Int { Kind.all.sum(kind => @count(kind)) }

pub fn Totals.add(edit self, compared: Comparison) {
  // The destination is counted once, under its own kind.
  claim every kind: Kind {
    @count(kind) == (old self).count(kind) + if kind == compared.kind() { 1 } else { 0 }
  }

  kind = compared.kind()
  @by_kind.get_or_insert(kind, 0) += 1
  if kind is :moved {
    @moves.get_or_insert((winner(compared.before), winner(compared.after)), 0) += 1
  }
}

fn winner(decided: Contest) -> Text {
  :won(choice) = decided.outcome else panic("a move has a winner on both sides")
  decided.candidates[choice.winner].route.name
}

pub fn Totals.text(self) -> Text {
  counts = Kind.all.map(kind => "{kind.name} {@count(kind)}")
  var text = "total {@total()}, {counts.join(", ")}\n"
  for move in @moves.entry_list().sorted_by(move => (-move.value, move.key)) {
    text.add("moved from {move.key.0} to {move.key.1}: {move.value}\n")
  }

  text
}
