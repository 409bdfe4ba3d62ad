// Players for the tests: a careless one, and one that plans ahead as a person would.
import ./game { Game, Move }
import ./garden { Level }
import ./parts { Kind }
import ./reach
import ./workshop { Maker, Plan }

pub type Style = careless | perfectionist | breeder

// Plays until the game is over or `generations` have gardened, and returns the moves.
pub fn play(edit game: Game, style: Style, generations: Int = 50) -> List<Move> {
  var moves = List<Move>()
  while not game.is_over() and game.generation() <= generations {
    move = next_move(game, style)
    game.play(move) catch _ { panic("the gardener's move was refused") }
    moves.push(move)
  }

  moves
}

fn next_move(game: Game, style: Style) -> Move {
  if game.phase == :workshop {
    return :build(
      if style == :careless { game.shop.parents_plan() } else { best_plan(game, style) }
    )
  }

  for level in Level.all {
    helper = game.bench().first_where(elder => game.excuse(level, elder) is none) else continue
    if style != :careless { return :help(level, helper) }
  }

  :finish
}

fn best_plan(game: Game, style: Style) -> Plan {
  makers = game.bench().map(robot => Maker.robot(robot)) + [Maker.factory]
  var plan = game.shop.parents_plan()
  for kind in [Kind.legs, :arm, :ruler, :eye, :legs, :arm] {
    options = makers
      .map(maker => plan.with_maker(kind, maker))
      .filter(option => game.shop.objection(option) is none)
    plan = options.min_by(option => cost(game, option, style)) else plan
  }

  idle = game.bench()
    .filter(robot => plan.jobs_for(:robot(robot)) == 0 and robot + 5 > game.generation())
  Plan { ..plan, resting: idle.max_by(robot => game.shop.wear[robot]) }
}

// The perfectionist wants the blueprint. The breeder wants limbs that suit the garden, and a ruler
// and an eye whose faults lead where the garden is going.
fn cost(game: Game, plan: Plan, style: Style) -> Int {
  child = game.shop.preview(plan).shape
  spares = 30 * plan.jobs_for(:factory)
  if style == :perfectionist { return spares + Kind.all.sum(kind => child.at(kind).abs()) }

  (soon, later) = (garden.ideal(game.generation() + 1), garden.ideal(game.generation() + 5))
  parent = game.robot(game.youngest()).shape
  (legs, arm) = (later.legs - parent.legs + 9, later.arm - parent.arm + 9)
  misses = Level.all.count(level => reach.reach(child, game.chore(level).work) != :within)
  spares
    + 12 * misses
    + (child.legs - soon.legs).abs()
    + (child.arm - soon.arm).abs()
    + (child.ruler - (legs + arm) / 6).abs()
    + (child.eye - (legs - arm) / 6).abs()
}
