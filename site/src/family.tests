const founder: Shape = PerPart { legs: 1, arm: 0, ruler: 8, eye: -4, body: 0 }

test "a child measures with the faults that it was given" {
  var family = Family(founder)
  family.add_child(parts.per_part(_ => Origin.built(0, 1)))
  expect family.robots[1].shape == PerPart { legs: 2, arm: 5, ruler: 13, eye: -3, body: 5 }
  family.add_child(parts.per_part(_ => Origin.built(1, 0)))
  expect family.robots[2].shape == PerPart { legs: 7, arm: 12, ruler: 20, eye: 2, body: 12 }
}

test "each part follows its own maker, and a spare is perfect" {
  var family = Family(founder)
  family.add_child(parts.per_part(_ => Origin.built(0, 1)))
  origins = PerPart { ..parts.per_part(_ => Origin.built(1, 0)), arm: :built(0, 3), eye: :factory }
  family.add_child(origins)
  expect family.robots[2].shape == PerPart { legs: 7, arm: 3, ruler: 20, eye: 0, body: 12 }
  expect family.robots[2].origins == origins
}

test "a happy accident is a part whose errors cancelled, and never a spare" {
  family = Family(founder)
  child = family.child(PerPart { ..parts.per_part(_ => Origin.built(0, 6)), eye: :factory })
  expect family.happy_accidents(child) == [:arm, :body]
}
