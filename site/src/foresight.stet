// Looks ahead, by playing a copy of the game with the family left alone.
import ./diary { after_move }
import ./family { Family }
import ./game { Game, Phase, allows, is_never_stuck }
import ./garden { Level, last_generation }
import ./reach { Reach }
import ./workshop { Plan }

// The current child and the next three.
const span = 4

// How a generation would fare. It has a verdict for each level of chore, and `blooms` is what's
// left after its garden.
pub data Prospect { generation: Size, verdicts: List<Reach>, blooms: Int }

pub type Foresight {
  // The real robots, and after them the foretold ones.
  pub readonly family: Family,
  pub readonly prospects: List<Prospect>,
  // How many generations are scored, counting any that would never be born.
  pub readonly generations: Int,
  // The phase that the game would be in after the last of the prospects.
  pub readonly phase: Phase,
}

// The game that a player gets by building the plan, if the child isn't built yet, and then leaving
// the garden. These are the moves as a save replays them.
spec fn after_garden(game: Game, plan: Plan) -> Game? {
  if game.phase != :workshop { return after_move(game, :finish) }
  built = after_move(game, :build(plan)) else return none
  after_move(built, :finish)
}

// The game after that garden and `later` more, for which each parent builds every part.
spec fn played_on(game: Game, plan: Plan, later: Int) -> Game? {
  if later <= 0 { return after_garden(game, plan) }
  before = played_on(game, plan, later - 1) else return none
  after_garden(before, before.shop.parents_plan())
}

// Whether the prospect is true of a game that has just left that generation's garden.
spec fn is_true_of(prospect: Prospect, real: Game) -> Bool {
  child = real.youngest()
  prospect.generation == child
    and prospect.blooms == real.blooms
    and prospect.verdicts == Level.all.map(level => {
      reach.reach(real.robot(child).shape, garden.chore(real.seed, child, level).work)
    })
}

// Where the plan leads. In the garden the child is already built, so the plan makes no difference.
pub fn foresee(game: Game, plan: Plan) -> Foresight? {
  claim never panics
  claim (result is none)
    == (game.is_over() or (game.phase == :workshop and not workshop.is_allowed(game.shop, plan)))

  // Each generation is just what a player who left the family alone would get.
  claim if result is some(ahead) {
    every at, prospect in ahead.prospects {
      played_on(game, plan, at) is some(real)
        and is_true_of(prospect, real)
        and prospect.generation == game.generation() + at
        and real.shop.family.robots.is_prefix_of(ahead.family.robots)
    }
  }

  // So is the ending, and only the end of the game cuts it short.
  claim if result is some(ahead) {
    1 <= ahead.prospects.size <= ahead.generations
      and played_on(game, plan, ahead.prospects.size - 1) is some(real)
      and ahead.family == real.shop.family
      and ahead.phase == real.phase
      and (ahead.prospects.size == 4 or real.is_over())
  }

  claim if result is some(ahead) {
    ahead.full_score() == match game.generation() {
      48 => 9
      49 => 6
      50 => 3
      else => 12
    }
  }

  // A trace never shows a real robot as anything but what it is.
  claim if result is some(ahead) { game.shop.family.robots.is_prefix_of(ahead.family.robots) }

  // A player is never promised more than there is, or shown a full score for a line that misses.
  claim if result is some(ahead) {
    0 <= ahead.score() <= ahead.full_score()
      and if ahead.score() == ahead.full_score() { ahead.first_miss() is none }
  }

  if game.is_over() { return none }
  if game.phase == :workshop and game.shop.objection(plan) is not none { return none }

  var future = copy game
  var prospects: List<Prospect> = [see_through(edit future, plan)]
  while prospects.size < span and not future.is_over() {
    invariant played_on(game, plan, prospects.size - 1) == future
    invariant future.youngest() == game.generation() + prospects.size - 1
    invariant every at, prospect in prospects {
      played_on(game, plan, at) is some(real)
        and is_true_of(prospect, real)
        and prospect.generation == game.generation() + at
        and real.shop.family.robots.is_prefix_of(future.shop.family.robots)
    }

    proof is_never_stuck(future)
    parents_plan = future.shop.parents_plan()
    prospects.push(see_through(edit future, parents_plan))
  }

  ahead = Foresight {
    family: future.shop.family,
    prospects,
    generations: min(span, last_generation + 1 - game.generation()),
    phase: future.phase,
  }

  proof a_miss_costs_a_point(ahead)
  ahead
}

// Plays what's left of the current generation, and asks no elder for help.
fn see_through(edit future: Game, plan: Plan) -> Prospect {
  proved require future.phase == :garden or allows(future, :build(plan))
  claim after_garden(old future, plan) == future and is_true_of(result, future)

  if future.phase == :workshop {
    future.play(:build(plan)) catch _ { panic("the plan is one that's allowed") }
  }

  generation = future.youngest()
  verdicts = Level.all.map(level => future.reach(generation, level))
  future.play(:finish) catch _ { panic("a garden can always be left") }
  Prospect { generation, verdicts, blooms: future.blooms }
}

pub fn Prospect.has_miss(self) -> Bool { @verdicts.any(verdict => verdict != :within) }

// How many chores the robots would reach with their own limbs.
pub fn Foresight.score(self) -> Int {
  claim result == @prospects.flat_map(prospect => prospect.verdicts).count(it => it == :within)

  @prospects.sum(prospect => prospect.verdicts.count(verdict => verdict == :within))
}

pub fn Foresight.full_score(self) -> Int { @generations * Level.all.size }

pub fn Foresight.first_miss(self) -> Size? {
  claim match result {
    none => every prospect in @prospects { is_faultless(prospect) }
    some(generation) => any at, prospect in @prospects {
      prospect.generation == generation
        and not is_faultless(prospect)
        and every earlier in 0..at { is_faultless(@prospects[earlier]) }
    }
  }

  @prospects.first_where(prospect => prospect.has_miss())?.generation
}

spec fn is_faultless(prospect: Prospect) -> Bool {
  every verdict in prospect.verdicts { verdict == :within }
}

proof fn a_miss_costs_a_point(ahead: Foresight) {
  require ahead.prospects.size <= ahead.generations <= span
  require every prospect in ahead.prospects { prospect.verdicts.size == 3 }
  claim 0 <= ahead.score() <= ahead.full_score()
  claim if ahead.score() == ahead.full_score() { ahead.first_miss() is none }

  adds_up(ahead.prospects)
}

proof fn adds_up(prospects: [Prospect]) {
  require every prospect in prospects { prospect.verdicts.size == 3 }

  spec score = prospects.sum(prospect => prospect.verdicts.count(verdict => verdict == :within))
  claim score <= 3 * prospects.size
  claim if score == 3 * prospects.size {
    every prospect in prospects { is_faultless(prospect) }
  }

  if not prospects.is_empty() { adds_up(prospects[..prospects.size - 1]) }
}
