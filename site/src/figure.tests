import ./garden { Level, Seed }

// Follows the posed arm's joints.
fn hand_of(drawn: Figure, work: Point) -> Spot {
  pose = drawn.pose_for(work)
  (upper, lower) = (pose.shoulder.to_radians(), (pose.shoulder + pose.elbow).to_radians())
  Spot {
    x: drawn.arm() / 2.0 * (upper.cos() + lower.cos()),
    y: drawn.shoulder_y() + drawn.arm() / 2.0 * (upper.sin() + lower.sin()),
  }
}

fn hand_gap(shape: Shape, work: Point) -> F64 {
  family = Family(shape)
  hand = hand_of(figure(family, family.robots[0]), work)
  (hand.x - F64(work.x)).hypot(hand.y + F64(work.y))
}

test "the hand is drawn on the work, or misses it by the gap that the rules give" (
  shape: Shape,
  seed: Seed,
  level: Level,
) {
  for generation in [1, 20, 30, 40, 50] {
    work = garden.chore(seed, generation, level).work
    match reach.reach(shape, work) {
      :within => expect hand_gap(shape, work) < 0.001
      :too_far(gap) | :too_close(gap) => expect hand_gap(shape, work).is_near(F64(gap) - 0.5, 0.501)
    }
  }
}

fn holds(frame: Frame, spot: Spot, radius: F64) -> Bool {
  frame.left <= spot.x - radius
    and spot.x + radius <= frame.left + frame.width
    and frame.top <= spot.y - radius
    and spot.y + radius <= frame.top + frame.height
}

// The hand is drawn with a radius of 55 mm, the cross with 70 and the loop with 141.
fn expect_hand_and_cross_in_sight(shape: Shape, bend: F64, seed: Seed) {
  family = Family(shape)
  drawn = Figure { ..figure(family, family.robots[0]), bends: parts.per_part(_ => bend) }
  for generation in [1, 20, 30, 40, 50] {
    for level in Level.all {
      work = garden.chore(seed, generation, level).work
      (frame, hand, cross) = (drawn.frame_for(work), hand_of(drawn, work), drawn.cross_for(work))
      expect holds(frame, hand, 55.0) and holds(frame, cross, 69.99)
      expect holds(frame, Spot { x: F64(work.x), y: -F64(work.y) }, 141.0)
      expect holds(frame, Spot { x: drawn.left_edge(), y: -drawn.height() }, 0.0)
      expect (hand.x - cross.x).hypot(hand.y - cross.y) > 55.0 + 70.0
      expect (F64(work.x) - cross.x).hypot(F64(work.y) + cross.y) < 170.0
    }
  }
}

test "a chore's picture holds the hand, the work and a cross that's clear of the hand" (
  shape: Shape,
  seed: Seed,
) {
  expect_hand_and_cross_in_sight(shape, 0.0, seed)
}

test "it holds them for the strangest robots too" {
  (legs, arm, ruler, body) = (each(-80, 0, 80), each(-80, 0, 80), each(-80, 80), each(-80, 0, 80))
  shape: Shape = PerPart {
    legs: parts.Error(legs),
    arm: parts.Error(arm),
    ruler: parts.Error(ruler),
    eye: 0,
    body: parts.Error(body),
  }

  for seed in 0..20 {
    for bend in [-60.0, 0.0, 60.0] { expect_hand_and_cross_in_sight(shape, bend, Seed(seed)) }
  }
}

test "a part wears its maker's paint, and is bent by its maker's eye" {
  family = Family(PerPart { ..parts.blueprint, eye: 12 })
  child = family.child(PerPart { ..parts.per_part(_ => Origin.built(0, 0)), arm: :factory })
  drawn = figure(family, child)
  expect (drawn.paints.legs, drawn.bends.legs) == (paint_of(0), 3.0)
  expect (drawn.paints.arm, drawn.bends.arm) == (bare_steel, 0.0)
}

test "a bend builds up from the eyes of all who handed the part down" {
  var family = Family(PerPart { ..parts.blueprint, eye: 16 })
  family.add_child(PerPart { ..parts.per_part(_ => Origin.built(0, 0)), arm: :factory })
  expect family.robots[1].shape.eye == 24
  expect bend(family, :built(1, 0), :legs) == (16 + 24) / 4
  expect bend(family, :built(1, 0), :arm) == 24 / 4
}
