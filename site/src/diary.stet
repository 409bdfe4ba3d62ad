// A game is saved as its moves. It's loaded by playing them again, so that nothing in the browser's
// storage can give a robot a part or a chore that the rules wouldn't have.
import json { Json }
import ./game { Game, Move }
import ./garden { Seed }

pub data Diary { seed: Seed, moves: List<Move> = [] }
pub Diary is Json

// The game that the moves lead to, or none if the rules refuse one of them.
pub fn Diary.replay(self) -> Game? {
  var game = Game(@seed)
  for move in @moves {
    game.play(move) catch _ { return none }
  }

  game
}

pub fn read(text: Str) -> Diary? {
  diary = try json.try_decode<Diary>(text)
  if diary.replay() is none { none } else { diary }
}

// Adds the move if the rules allow it.
pub fn Diary.record(edit self, move: Move) {
  @moves.push(move)
  if @replay() is none { @moves.pop() }
}

// Goes back to the workshop, just before this generation was built.
pub fn Diary.rewind_to(edit self, generation: Int) {
  var builds = 0
  for at, move in copy @moves {
    if move is :build(_) { builds += 1 }
    if builds >= generation { return @moves.truncate(at) }
  }
}
