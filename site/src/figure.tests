import ./garden { Level, Seed }

fn hand_gap(shape: Shape, work: Point) -> F64 {
  family = Family(shape)
  drawn = figure(family, family.robots[0])
  pose = drawn.pose_for(work)
  (upper, lower) = (pose.shoulder.to_radians(), (pose.shoulder + pose.elbow).to_radians())
  x = drawn.arm() / 2.0 * (upper.cos() + lower.cos())
  y = drawn.shoulder_y() + drawn.arm() / 2.0 * (upper.sin() + lower.sin())
  (x - F64(work.x)).hypot(y + F64(work.y))
}

test "the hand is drawn on the work, or misses it by the gap that the rules give" (
  shape: Shape,
  seed: Seed,
  level: Level,
) {
  for generation in [1, 20, 30, 40, 50] {
    work = garden.chore(seed, generation, level).work
    match reach.reach(shape, work) {
      :within => expect hand_gap(shape, work) < 0.001
      :too_far(gap) | :too_close(gap) => expect hand_gap(shape, work).is_near(F64(gap) - 0.5, 0.501)
    }
  }
}

test "a part wears its maker's paint, and is bent by its maker's eye" {
  family = Family(PerPart { ..parts.blueprint, eye: 12 })
  child = family.child(PerPart { ..parts.per_part(_ => Origin.built(0, 0)), arm: :factory })
  drawn = figure(family, child)
  expect (drawn.paints.legs, drawn.bends.legs) == (paint_of(0), 3.0)
  expect (drawn.paints.arm, drawn.bends.arm) == (bare_steel, 0.0)
}

test "a bend builds up from the eyes of all who handed the part down" {
  var family = Family(PerPart { ..parts.blueprint, eye: 16 })
  family.add_child(PerPart { ..parts.per_part(_ => Origin.built(0, 0)), arm: :factory })
  expect family.robots[1].shape.eye == 24
  expect bend(family, :built(1, 0), :legs) == (16 + 24) / 4
  expect bend(family, :built(1, 0), :arm) == 24 / 4
}
