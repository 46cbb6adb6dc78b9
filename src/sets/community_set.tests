import random

// With so few communities, sets are often empty, equal, apart or one inside another.
const universe: List<Community> = List.filled_by(7, low => Community { high: 1, low: u16(low) })

// Each set is kept beside a plain one that has had the same things done to it.
fn compare_with_plain_sets(seed: u64) {
  var rng = random.new(seed)
  var plain = List.filled_by(6, _ => {
    odds = 1 + rng.below(4)
    Set.of(universe.filter(_ => rng.below(odds) == 0))
  })

  uncut = plain.map(members => Frozen.of(CommunitySet(members)))
  cut_count = rng.below(uncut.size)
  var sets = in_blocks(uncut[..cut_count]) + uncut[cut_count..]
  for _ in 0..12 {
    (a, b) = (rng.below(sets.size), rng.below(sets.size))
    if rng.below(2) == 0 {
      sets.push(union([sets[a], sets[b]]))
      plain.push(plain[a].union(plain[b]))
    } else {
      sets.push(Frozen.of(sets[a].minus(sets[b].value)))
      plain.push(plain[a].difference(plain[b]))
    }
  }

  for a, set in sets {
    expect set.members() == plain[a]
    for each in universe { expect set.has(each) == plain[a].has(each) }
    for limit in 0..=universe.size { expect set.has_more_than(limit) == (plain[a].size > limit) }
    for b, other in sets {
      expect set.equals(other.value) == (plain[a] == plain[b])
      expect set.overlaps(other.value) == plain[a].has_any(plain[b])
    }
  }
}

test "sums and differences behave as plain sets do, in blocks or not" (seed: u64) {
  compare_with_plain_sets(seed)
}

test "sums and differences behave as plain sets do in five hundred fixed cases" {
  for seed in 0..500 { compare_with_plain_sets(u64(seed)) }
}

test "communities share a block if they're in the same sets" {
  sets = [(0, 5), (3, 7), (0, 5)].map(
    ((start, end)) => Frozen.of(CommunitySet(Set.of(universe[start..end])))
  )
  expect Partition(sets).blocks.map(block => block.size) == [3, 2, 2]
}
