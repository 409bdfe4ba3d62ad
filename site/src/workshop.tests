const founder: Shape = PerPart { legs: 1, arm: 0, ruler: 8, eye: -4, body: 0 }

type Generations = Int where 0 <= it <= 50

fn after(generations: Generations) -> Workshop {
  var shop = Workshop(founder)
  for _ in 0..generations { shop.build(shop.parents_plan()) }
  shop
}

test "each part wears its builder by one, and is made with the wear from before" {
  var shop = after(1)
  expect shop.wear == [7, 0]
  shop.build(shop.parents_plan().with_maker(:eye, :robot(0)))
  expect shop.wear == [8, 4, 0]
  expect shop.family.robots[2].origins.eye == :built(0, 7)
  expect shop.family.robots[2].origins.body == :built(1, 0)
}

test "a robot takes no more parts than its joints can stand" {
  var shop = after(1)
  plan = shop.parents_plan().with_maker(:eye, :robot(0)).with_maker(:legs, :robot(0))
  expect shop.build(plan) fails :worn_out
}

test "a rest takes away all wear, and a resting robot builds nothing" {
  var shop = after(1)
  plan = Plan { ..shop.parents_plan(), resting: 0 }
  expect shop.build(plan.with_maker(:arm, :robot(0))) fails :resting
  shop.build(plan)
  expect shop.wear == [0, 5, 0]
}

test "only the last five robots can build or rest" {
  shop = after(6)
  plan = shop.parents_plan()
  expect shop.objection(plan.with_maker(:arm, :robot(2))) is none
  expect shop.objection(plan.with_maker(:arm, :robot(1))) == :off_the_bench
  expect shop.objection(plan.with_maker(:arm, :robot(7))) == :off_the_bench
  expect shop.objection(Plan { ..plan, resting: 1 }) == :off_the_bench
}

test "the spares run out" {
  var shop = after(0)
  shop.build(Plan { makers: parts.per_part(_ => Maker.factory) }.with_maker(:body, :robot(0)))
  expect shop.spares == 1
  one_spare = shop.parents_plan().with_maker(:eye, :factory)
  expect shop.build(one_spare.with_maker(:arm, :factory)) fails :no_spares
  shop.build(one_spare)
  expect shop.spares == 0
}
