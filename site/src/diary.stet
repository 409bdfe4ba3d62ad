// A game is saved as its moves. It's loaded by playing them again, so that nothing in the browser's
// storage can give a robot a part or a chore that the rules wouldn't have.
import json { Json }
import ./game { Game, Move, allows, has_made }
import ./garden { Seed }

pub type Diary { pub readonly seed: Seed, pub readonly moves: List<Move> = [] }
  // A diary from `new` or `read` replays, and no change spoils that. This isn't claimed of every
  // Diary, since the saved JSON can hold any moves until `read` has tried them.
  claim every method {
    @seed == old @seed and if replays(old self) { replays(self) }
  }

pub Diary is Json

// The game that the moves lead to, or none if the rules refuse one of them.
spec fn outcome(seed: Seed, moves: [Move]) -> Game? {
  claim if result is some(game) { game.seed == seed and game.youngest() == builds_in(moves) }

  last = moves.last() else return Game(seed)
  before = outcome(seed, moves[..moves.size - 1]) else return none
  after_move(before, last)
}

spec fn replays(diary: Diary) -> Bool { outcome(diary.seed, diary.moves) is not none }

spec fn builds_in(moves: [Move]) -> Int { moves.count(move => move is :build(_)) }

// A claim can't call `Game.play`, which edits its game, so it calls this.
pub fn after_move(before: Game, move: Move) -> Game? {
  claim (result is not none) == allows(before, move)
  claim if result is some(after) { has_made(before, move, after) }

  var game = copy before
  game.play(move) catch _ { return none }
  game
}

pub fn Diary.new(seed: Seed) -> Diary {
  claim outcome(result.seed, result.moves) == Game(seed)

  Diary { seed }
}

pub fn Diary.replay(self) -> Game? {
  claim never panics
  claim result == outcome(@seed, @moves)

  var game = Game(@seed)
  for at, move in @moves {
    invariant outcome(@seed, @moves[..at]) == game

    game.play(move) catch _ { return none }
  }

  game
}

pub fn read(text: Str) -> Diary? {
  claim match json.try_decode<Diary>(text) {
    some(saved) if replays(saved) => result == saved
    else => result is none
  }

  diary = try json.try_decode<Diary>(text)
  if diary.replay() is none { none } else { diary }
}

// Adds the move if the rules allow it.
pub fn Diary.record(edit self, move: Move) {
  claim if outcome(@seed, old @moves) is some(before) and allows(before, move) {
    @moves == old @moves + [move]
      and outcome(@seed, @moves) is some(after)
      and has_made(before, move, after)
  } else {
    identical(self, old self)
  }

  var game = @replay() else return
  game.play(move) catch _ { return }
  @moves.push(move)
}

// Takes back the last move, and returns it.
pub fn Diary.undo(edit self) -> Move? {
  claim match result {
    some(move) => old @moves == @moves + [move]
    none => (old @moves).is_empty() and @moves.is_empty()
  }

  @moves.pop()
}

// Goes back to the workshop, just before this generation was built.
pub fn Diary.rewind_to(edit self, generation: Int) {
  claim @moves.is_prefix_of(old @moves)
  claim if outcome(@seed, old @moves) is some(before) {
    if max(generation, 1) <= before.youngest() {
      outcome(@seed, @moves) is some(after)
        and after.phase == :workshop
        and after.generation() == max(generation, 1)
    } else {
      identical(self, old self)
    }
  }

  var builds = 0
  for at, move in copy @moves {
    invariant builds == builds_in(@moves[..at]) and (at == 0 or builds < generation)

    proof replays_partway(@seed, @moves, at)
    proof replays_partway(@seed, @moves, at + 1)
    if move is :build(_) { builds += 1 }
    if builds >= generation { return @moves.truncate(at) }
  }
}

proof fn replays_partway(seed: Seed, moves: [Move], count: Int) {
  require 0 <= count <= moves.size
  claim if outcome(seed, moves) is not none { outcome(seed, moves[..count]) is not none }

  if count < moves.size { replays_partway(seed, moves[..moves.size - 1], count) }
}

// Whether a change loses nothing but the last move, which the player can simply make again.
pub spec fn loses_at_most_one_move(before: Diary, after: Diary) -> Bool {
  before.moves.is_empty()
    or (after.seed == before.seed
      and before.moves[..before.moves.size - 1].is_prefix_of(after.moves))
}
