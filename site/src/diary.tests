import ./garden { Level }
import ./gardener
import ./parts { PerPart }
import ./words
import ./visit { won_game }

fn played(generations: Int) -> (Diary, Game) {
  var game = Game(3)
  moves = gardener.play(edit game, :breeder, generations)
  (Diary { seed: 3, moves }, game)
}

test "a saved game comes back as it was" {
  (diary, game) = played(50)
  expect read(json.encode(diary))?.replay() == game
}

// A save is only moves, so if this fails, a change to the rules or the garden has rewritten
// players' families.
test "a save from the first release is still the same game" {
  game = read(won_game)?.replay() else panic("the save wasn't loaded")
  expect (game.phase, game.blooms, game.shop.spares, game.deeds.size) == (:flourished, 1, 4, 143)
  expect game.robot(0).shape == PerPart { legs: 1, arm: -2, ruler: 4, eye: 4, body: -1 }
  expect game.robot(50).shape == PerPart { legs: -39, arm: 13, ruler: 1, eye: -16, body: 0 }
  expect words.names(game.seed)[50] == "Tinker"

  // A chore that moved by a millimeter would change some other save, if not this one.
  totals = Level.all.map(level => {
    works = List.filled_by(50, at => garden.chore(game.seed, at + 1, level).work)
    (works.sum(work => Int(work.x)), works.sum(work => Int(work.y)))
  })

  expect totals == [(11115, 38160), (14417, 23551), (13776, 10763)]
}

test "a diary that breaks the rules isn't loaded" {
  expect read(`{"seed":3,"moves":[]}`) == Diary { seed: 3 }
  expect read(`{"seed":3,"moves":["finish"]}`) is none
  expect read(`{"seed":-3,"moves":[]}`) is none
  expect read("rust") is none
}

test "a refused move isn't recorded" {
  var diary = Diary { seed: 3 }
  build = Move.build(Game(3).shop.parents_plan())
  for move in [:finish, build, build, :finish] { diary.record(move) }
  expect diary.moves == [build, :finish]
}

test "rewinding goes to the start of a generation, and never forward" {
  var diary = played(12).0
  diary.rewind_to(20)
  expect diary == played(12).0
  diary.rewind_to(8)
  expect diary == played(7).0
  diary.rewind_to(-2)
  expect diary.moves.is_empty()
}
