import ./family { Origin }
import ./parts { PerPart }

// Robot 3 is built by robot 1, apart from its eye, which is a spare.
fn sample() -> Family {
  var family = Family(PerPart { legs: 1, arm: 0, ruler: 8, eye: -4, body: 78 })
  family.add_child(parts.per_part(_ => Origin.built(0, 1)))
  family.add_child(parts.per_part(_ => Origin.built(1, 0)))
  family.add_child(PerPart { ..parts.per_part(_ => Origin.built(1, 5)), eye: :factory })
  family
}

fn listed(generation: Size, kind: Kind) -> List<(Source, Int)> {
  shares(sample(), generation, kind).map(share => (share.source, share.amount))
}

test "an error is split among the faults of its maker" {
  expect listed(3, :legs) == [(:copied(1), 2), (:ruler(1), 6), (:eye(1), -1), (:wear(1), -5)]
  expect listed(1, :arm) == [(:ruler(0), 4), (:eye(0), 2), (:wear(0), -1)]
  expect listed(1, :body).last() == (Source.trimmed, -3)
}

test "a trail ends at the founder's flaw, or at a spare" {
  expect listed(0, :ruler) == [(:factory_flaw, 8)]
  expect listed(3, :eye).is_empty()
}

test "a part's descent skips the robots that had no hand in it" {
  expect descent(sample(), 3, :legs) == [3, 1, 0]
  expect descent(sample(), 3, :eye) == [3]
}

test "a share leads to the maker's own copy of the part, its ruler or its eye" {
  var family = sample()
  family.add_child(parts.per_part(_ => Origin.built(2, 0)))
  family.add_child(parts.per_part(_ => Origin.built(4, 2)))
  older = shares(family, 5, :legs).map(share => share.older_part(:legs))
  expect older == [some((4, :legs)), some((4, :ruler)), some((4, :eye)), none]
}
