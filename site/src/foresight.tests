import ./garden { Seed }
import ./gardener { Style }
import ./parts { Kind }
import ./visit { game_after }
import ./workshop { Maker }

fn left_alone(game: Game) -> Foresight {
  foresee(game, game.shop.parents_plan()) else panic("the game is over")
}

fn blooms(ahead: Foresight) -> List<Int> { ahead.prospects.map(prospect => prospect.blooms) }

test "the look ahead ends with the last bloom, and the unborn reach nothing" {
  ahead = left_alone(game_after(5, :careless))
  expect ahead.prospects == [
    Prospect {
      generation: 6,
      verdicts: [:too_close(5), :too_close(120), :too_close(106)],
      blooms: 1,
    },
    Prospect {
      generation: 7,
      verdicts: [:too_close(113), :too_close(151), :too_close(82)],
      blooms: 0,
    },
  ]
  expect (ahead.score(), ahead.full_score()) == (0, 12)
  expect ahead.first_miss() == 6 and ahead.phase == :wilted
}

test "the last three generations are scored out of less" {
  (played, full_score) = each((45, 12), (46, 12), (47, 9), (48, 6), (49, 3))
  var game = game_after(played, :breeder)
  expect left_alone(game).full_score() == full_score
  game.play(:build(game.shop.parents_plan()))
  expect left_alone(game).full_score() == full_score
}

test "there's no look ahead for a finished game, or for a plan that would be refused" {
  for game in [game_after(7, :careless), game_after(50, :breeder)] {
    expect game.is_over() and foresee(game, game.shop.parents_plan()) is none
  }

  game = game_after(3, :careless)
  expect foresee(game, game.shop.parents_plan().with_maker(:legs, :robot(1))) is none
}

// Any game that's still going on, with any plan on the bench or any help given in the garden.
test "the look ahead is what a careless player goes on to get" (
  seed: Seed,
  style: Style,
  played: u8,
  choices: List<(Kind, u8)>,
  help: List<(Level, u8)>?,
) {
  set_time_limit(120s)
  var game = Game(seed)
  _ = gardener.play(edit game, style, played % 50)
  if game.is_over() { return }

  bench = game.bench()
  makers = bench.map(robot => Maker.robot(robot)) + [Maker.factory]
  var plan = game.shop.parents_plan()
  for (kind, at) in choices {
    option = plan.with_maker(kind, makers[at % makers.size])
    if game.shop.objection(option) is none { plan = option }
  }

  if help is some(requests) {
    game.play(:build(plan))
    for (level, at) in requests {
      game.play(:help(level, bench[at % bench.size])) catch _ { continue }
    }
  }

  ahead = foresee(game, plan) else panic("the game is going on")
  first = game.generation()
  if help is none { game.play(:build(plan)) }
  var real_blooms = List<Int>(), own_chores = List<Int>()
  for generation in first..first + 4 {
    if game.is_over() { break }
    _ = gardener.play(edit game, :careless, generation)
    real_blooms.push(game.blooms)
    own_chores.push(game.own_chores(generation))
  }

  expect ahead.family == game.shop.family and ahead.phase == game.phase
  expect blooms(ahead) == real_blooms and ahead.score() == own_chores.sum()
  expect ahead.first_miss() == own_chores.find_where(done => done < 3).map(at => Size(first + at))
}
