// Looks ahead, by playing a copy of the game with the family left alone.
import ./family { Family }
import ./game { Game }
import ./garden { Level, last_generation }
import ./reach { Reach }
import ./workshop { Plan }

// The current child and the next three.
const span = 4

// How a generation would fare. It has a verdict for each level of chore, and `blooms` is what's
// left after its garden.
pub data Prospect { generation: Size, verdicts: List<Reach>, blooms: Int }

pub type Foresight {
  // The real robots, and after them the foretold ones.
  pub readonly family: Family,
  pub readonly prospects: List<Prospect>,
  // How many generations are scored, counting any that would never be born.
  pub readonly generations: Int,
  // The phase that the game would be in after the last of the prospects.
  pub readonly phase: game.Phase,
}

// Where the plan leads. In the garden the child is already built, so the plan makes no difference.
pub fn foresee(game: Game, plan: Plan) -> Foresight? {
  if game.is_over() { return none }
  if game.phase == :workshop and game.shop.objection(plan) is not none { return none }

  var future = copy game
  var prospects: List<Prospect> = [see_through(edit future, plan)]
  while prospects.size < span and not future.is_over() {
    parents_plan = future.shop.parents_plan()
    prospects.push(see_through(edit future, parents_plan))
  }

  Foresight {
    family: future.shop.family,
    prospects,
    generations: min(span, last_generation + 1 - game.generation()),
    phase: future.phase,
  }
}

// Plays what's left of the current generation, and asks no elder for help.
fn see_through(edit future: Game, plan: Plan) -> Prospect {
  if future.phase == :workshop {
    future.play(:build(plan)) catch _ { panic("the plan is one that's allowed") }
  }

  generation = future.youngest()
  verdicts = Level.all.map(level => future.reach(generation, level))
  future.play(:finish) catch _ { panic("a garden can always be left") }
  Prospect { generation, verdicts, blooms: future.blooms }
}

pub fn Prospect.has_miss(self) -> Bool { @verdicts.any(verdict => verdict != :within) }

// How many chores the robots would reach with their own limbs.
pub fn Foresight.score(self) -> Int {
  @prospects.sum(prospect => prospect.verdicts.count(verdict => verdict == :within))
}

pub fn Foresight.full_score(self) -> Int { @generations * Level.all.size }

pub fn Foresight.first_miss(self) -> Size? {
  @prospects.first_where(prospect => prospect.has_miss())?.generation
}
