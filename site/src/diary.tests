import ./gardener

fn played(generations: Int) -> (Diary, Game) {
  var game = Game(3)
  moves = gardener.play(edit game, :breeder, generations)
  (Diary { seed: 3, moves }, game)
}

test "a saved game comes back as it was" {
  (diary, game) = played(50)
  expect read(json.encode(diary))?.replay() == game
}

test "a diary that breaks the rules isn't loaded" {
  expect read(`{"seed":3,"moves":[]}`) == Diary { seed: 3 }
  expect read(`{"seed":3,"moves":["finish"]}`) is none
  expect read(`{"seed":-3,"moves":[]}`) is none
  expect read("rust") is none
}

test "a refused move isn't recorded" {
  var diary = Diary { seed: 3 }
  build = Move.build(Game(3).shop.parents_plan())
  for move in [:finish, build, build, :finish] { diary.record(move) }
  expect diary.moves == [build, :finish]
}

test "rewinding goes to the start of a generation, and never forward" {
  var diary = played(12).0
  diary.rewind_to(20)
  expect diary == played(12).0
  diary.rewind_to(8)
  expect diary == played(7).0
  diary.rewind_to(-2)
  expect diary.moves.is_empty()
}
