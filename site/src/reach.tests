import ./parts { PerPart, blueprint }

test "a robot reaches as far as its arm is long, and no further" {
  // The blueprint's shoulder is 460 mm up, so this is a triangle with sides of 240, 320 and 400.
  expect reach(blueprint, Point { x: 240, y: 780 }) == :within
  expect reach(blueprint, Point { x: 240, y: 781 }) == :too_far(1)
  expect reach(blueprint, Point { x: 450, y: 460 }) == :too_far(50)
}

test "an arm can't fold to less than three fifths of its length" {
  expect reach(blueprint, Point { x: 240, y: 460 }) == :within
  expect reach(blueprint, Point { x: 239, y: 461 }) == :too_close(1)
  expect reach(PerPart { ..blueprint, arm: 50 }, Point { x: 300, y: 460 }) == :too_close(60)
}

test "long legs gain the apple and lose the weed" {
  (apple, weed) = (Point { x: 0, y: 920 }, Point { x: 0, y: 60 })
  tall: Shape = PerPart { ..blueprint, legs: 20 }
  expect (reach(blueprint, apple), reach(blueprint, weed)) == (:too_far(60), :within)
  expect (reach(tall, apple), reach(tall, weed)) == (:within, :too_far(60))
}

test "only the legs and the work arm matter" (shape: Shape, work: Point) {
  limbs: Shape = PerPart { ..blueprint, legs: shape.legs, arm: shape.arm }
  expect reach(shape, work) == reach(limbs, work)
}
