import ./gardener

fn outcome(seed: Seed, style: gardener.Style) -> (Phase, Size) {
  var game = Game(seed)
  _ = gardener.play(edit game, style)
  (game.phase, game.youngest())
}

test "a family that's left to itself is useless within a dozen generations" (seed: Seed) {
  (phase, generations) = outcome(seed, :careless)
  expect phase == :wilted and 4 <= generations <= 12
}

test "perfect robots aren't enough, and breeding for the garden usually is" {
  seeds = List.filled_by(20, seed => Seed(seed))
  expect seeds.all(seed => outcome(seed, :perfectionist).0 == :wilted)
  expect seeds.count(seed => outcome(seed, :breeder) == (:flourished, 50)) >= 15
}

// Family 0 in its fifth garden, each child built by its parent. Robot 1 rested in generation 3 and
// robot 3 is resting now. The child's arm has grown too long for the near chore and the low one.
fn fifth_garden() -> Game {
  var game = Game(0)
  for resting in [none, none, some(Size(1)), none, some(Size(3))] {
    if game.phase == :garden { game.play(:finish) }
    game.play(:build(Plan { ..game.shop.parents_plan(), resting }))
  }

  game
}

test "a child does the chores that it can reach, and is worn by those alone" {
  game = fifth_garden()
  expect Level.all.map(level => game.reach(5, level)) == [:within, :too_close(20), :too_close(28)]
  expect Level.all.map(level => game.worker(5, level)) == [some(Size(5)), none, none]
  expect game.shop.wear == [7, 0, 8, 0, 8, 1]
}

test "an elder helps only if it's awake, on the bench and not worn out" {
  var game = fifth_garden()
  expect game.play(:help(:high, 1)) fails :already_done
  expect game.play(:help(:near, 3)) fails :unavailable
  expect game.play(:help(:near, 5)) fails :unavailable
  expect game.play(:help(:near, 2)) fails :worn_out
  game.play(:help(:near, 1))
  expect game.play(:help(:near, 1)) fails :already_done
  expect game.worker(5, :near) == 1 and game.shop.wear[1] == 3
}

test "each undone chore wilts a bloom, and help saves it without opening another" {
  var game = fifth_garden()
  expect game.blooms_after() == 4
  game.play(:help(:near, 1))
  game.play(:finish)
  expect game.blooms == 5

  // The next child is no better, and the elders take over all that it misses.
  var helped = copy game
  helped.play(:build(game.shop.parents_plan()))
  for level in Level.all {
    if helped.worker(6, level) is none {
      helped.play(:help(level, if level == :low { 1 } else { 3 }))
    }
  }

  expect helped.own_chores(6) < 3 and helped.blooms_after() == 5

  // Robot 1 is fit enough to build sound limbs, and their owner earns the bloom back.
  game.play(
    :build(game.shop.parents_plan().with_maker(:arm, :robot(1)).with_maker(:legs, :robot(1)))
  )
  expect game.blooms_after() == 6
}

test "a move at the wrong time is refused" {
  var game = Game(0)
  expect game.play(:finish) fails :wrong_time
  expect game.play(:help(:low, 0)) fails :wrong_time
  game.play(:build(game.shop.parents_plan()))
  expect game.play(:build(game.shop.parents_plan())) fails :wrong_time
}

test "no move makes the game panic, or has a chore done twice" (
  seed: Seed,
  warm_up: u8,
  moves: List<Move>,
) {
  var game = Game(seed)
  _ = gardener.play(edit game, :careless, warm_up % 6)
  for move in [Move.build(game.shop.parents_plan())] + moves {
    game.play(move) catch _ { continue }
  }

  expect Set.of(game.deeds.map(deed => (deed.generation, deed.level))).size == game.deeds.size
}
