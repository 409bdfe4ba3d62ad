// A whole game. In each generation a child is built in the workshop, and then works in the garden.
import json { Json }
import ./family { Robot }
import ./garden { Chore, Level, Seed, last_generation }
import ./parts { Wear, max_wear }
import ./reach { Reach }
import ./workshop { Plan, Workshop }

pub const max_blooms = 6

// A chore wears the child by one, but it's harder on an elder who steps in.
pub const helping_wear = 3

pub type Phase = workshop | garden | wilted | flourished

pub type Move = build(Plan) | help(level: Level, elder: Size) | finish
pub Move is Json

pub type Refusal = wrong_time | bad_plan | already_done | unavailable | worn_out | out_of_reach

// A chore that was done, and who did it.
pub data Deed { generation: Size, level: Level, worker: Size }

pub type Game {
  pub readonly seed: Seed,
  pub readonly shop: Workshop,
  pub readonly deeds: List<Deed> = [],
  pub readonly blooms: Int = max_blooms,
  pub readonly phase: Phase = :workshop,
  // Whoever is resting for the whole of this generation.
  pub readonly resting: Size? = none,
}
  // Every chore that was ever done was within reach of the limbs of the robot that did it.
  claim every deed in @deeds { is_honest(@seed, @shop.family.robots, deed) }
  // No chore is done twice.
  claim every later in 0..@deeds.size {
    every earlier in 0..later { not is_same_chore(@deeds[earlier], @deeds[later]) }
  }
  claim 0 <= @blooms <= max_blooms and (@blooms == 0) == (@phase == :wilted)
  claim @shop.family.youngest() <= last_generation
  claim if @phase == :workshop { @shop.family.youngest() < last_generation }
  claim if @phase == :flourished { @shop.family.youngest() == last_generation }
  // The youngest robot has done nothing but its own three chores.
  claim @shop.wear[@shop.family.youngest()] <= 3

spec fn is_honest(seed: Seed, robots: [Robot], deed: Deed) -> Bool {
  work = garden.chore(seed, deed.generation, deed.level).work
  deed.worker <= deed.generation < robots.size and reach.can_touch(robots[deed.worker].shape, work)
}

spec fn is_same_chore(one: Deed, other: Deed) -> Bool {
  one.generation == other.generation and one.level == other.level
}

// Whether anyone has done this one of the youngest robot's chores.
spec fn is_done(game: Game, level: Level) -> Bool {
  any deed in game.deeds { deed.generation == game.youngest() and deed.level == level }
}

pub fn Game.new(seed: Seed) -> Game {
  claim result.seed == seed and result.phase == :workshop and result.blooms == 6
  claim result.youngest() == 0 and result.robot(0).shape == garden.founder(seed)
  claim result.shop.spares == 5 and result.deeds.is_empty()

  Game { seed, shop: Workshop(garden.founder(seed)) }
}

pub fn Game.robot(self, generation: Size) -> Robot { @shop.family.robots[generation] }

pub fn Game.youngest(self) -> Size { @shop.family.youngest() }

// The generation that's being built, or is in the garden.
pub fn Game.generation(self) -> Size {
  if @phase == :workshop { @youngest() + 1 } else { @youngest() }
}

pub fn Game.is_over(self) -> Bool { @phase is :wilted | :flourished }

// The current generation's ancestors that haven't retired, oldest first.
pub fn Game.bench(self) -> List<Size> {
  claim result.size == min(@generation(), 5)
  claim every at in 0..result.size { result[at] == @generation() - result.size + at }

  oldest = workshop.oldest_on_bench(@generation())
  List.filled_by(@generation() - oldest, at => Size(oldest + at))
}

pub fn Game.chore(self, level: Level) -> Chore {
  // The workshop shows the chores that the next child will face.
  spec child = if @phase == :workshop { @youngest() + 1 } else { @youngest() }
  claim result == garden.chore(@seed, child, level)

  garden.chore(@seed, @generation(), level)
}

// Whether the child that this plan would make could do one of its chores.
pub fn Game.would_reach(self, plan: Plan, level: Level) -> Bool {
  claim result == reach.can_touch(@shop.preview(plan).shape, @chore(level).work)

  reach.reach(@shop.preview(plan).shape, @chore(level).work) == :within
}

pub fn Game.reach(self, robot: Size, level: Level) -> Reach {
  reach.reach(@robot(robot).shape, @chore(level).work)
}

pub fn Game.worker(self, generation: Size, level: Level) -> Size? {
  claim every worker: Size {
    (result == worker) == @deeds.has(Deed { generation, level, worker })
  }

  @deeds.first_where(deed => deed.generation == generation and deed.level == level)?.worker
}

// How many of its own generation's chores a robot did.
pub fn Game.own_chores(self, generation: Size) -> Int {
  Level.all.count(level => @worker(generation, level) == generation)
}

// The moves that the rules allow.
pub spec fn allows(game: Game, move: Move) -> Bool {
  child = game.youngest()
  match move {
    :build(plan) => game.phase == :workshop and workshop.is_allowed(game.shop, plan)
    :help(level, elder) => game.phase == :garden
      and not is_done(game, level)
      and child - 5 <= elder < child
      and game.resting != elder
      and game.shop.wear[elder] <= 5
      and reach.can_touch(game.robot(elder).shape, game.chore(level).work)
    :finish => game.phase == :garden
  }
}

// All that a build does. The child, the wear and the chores are those that the workshop showed.
spec fn has_built(before: Game, plan: Plan, after: Game) -> Bool {
  child = after.youngest()
  is_born = after.shop.family.robots == before.shop.family.robots + [before.shop.preview(plan)]
  is_paid_for = after.shop.spares == before.shop.spares - plan.jobs_for(:factory)
    and every robot in 0..child {
      after.shop.wear[robot] == before.shop.wear_after(plan, robot)
    }

  reached = Level.all.filter(level => before.would_reach(plan, level))
  has_gardened = after.shop.wear[child] == reached.size
    and after.deeds
      == before.deeds + reached.map(level => Deed { generation: child, level, worker: child })

  is_born
    and is_paid_for
    and has_gardened
    and after.blooms == before.blooms
    and after.phase == :garden
    and after.resting == plan.resting
}

// All that an elder's help does.
spec fn has_helped(before: Game, level: Level, elder: Size, after: Game) -> Bool {
  is_worn = every robot in 0..=before.youngest() {
    after.shop.wear.get(robot) == before.shop.wear[robot] + if robot == elder { 3 } else { 0 }
  }

  after.deeds == before.deeds + [Deed { generation: before.youngest(), level, worker: elder }]
    and is_worn
    and after.shop.family == before.shop.family
    and after.shop.spares == before.shop.spares
    and after.blooms == before.blooms
    and after.phase == :garden
    and after.resting == before.resting
}

// All that leaving the garden does.
spec fn has_finished(before: Game, after: Game) -> Bool {
  after.blooms == before.blooms_after()
    and (after.phase == :wilted) == (after.blooms == 0)
    and (after.phase == :flourished) == (after.blooms > 0 and before.youngest() == 50)
    and (after.phase == :workshop) == (after.blooms > 0 and before.youngest() < 50)
    and after.shop == before.shop
    and after.deeds == before.deeds
    and after.resting is none
}

// Whether this move was made, and nothing else.
pub spec fn has_made(before: Game, move: Move, after: Game) -> Bool {
  after.seed == before.seed and match move {
    :build(plan) => has_built(before, plan, after)
    :help(level, elder) => has_helped(before, level, elder, after)
    :finish => has_finished(before, after)
  }
}

// `allows` and `has_made` are the only statement of what a move does. The functions that make the
// moves are private, and these claims cover them.
pub fn Game.play(edit self, move: Move) {
  claim never panics
  claim succeeds == allows(old self, move)
  claim if succeeds { has_made(old self, move, self) }
  claim if fails { identical(self, old self) }
  claim if (old self).is_over() { fails }

  // No move changes a robot that's already built, or who made its parts.
  claim every robot in 0..=(old self).youngest() { @robot(robot) == (old self).robot(robot) }

  // A family that has done all its chores never loses a bloom, or the game.
  claim if succeeds and every level: Level { is_done(old self, level) } {
    @blooms >= old @blooms and @phase != :wilted
  }

  // A family never gets away with leaving a chore.
  claim if old @phase == :garden and @phase != :garden and @blooms >= old @blooms {
    every level: Level { is_done(self, level) }
  }

  match move {
    :build(plan) => @build(plan)
    :help(level, elder) => @help(level, elder)
    :finish => @finish()
  }
}

// Builds the child, who then does every chore that it can reach.
fn Game.build(edit self, plan: Plan) {
  if @phase != :workshop { fail Refusal.wrong_time }
  @shop.build(plan) catch _ { fail Refusal.bad_plan }
  @phase = :garden
  @resting = plan.resting
  child = @youngest()
  levels = Level.all.filter(level => @reach(child, level) == :within)

  // These are only steps toward `has_built`, which has the chores as the workshop foretold them.
  prove @robot(child) == (old @shop).preview(plan)
  prove every level: Level {
    (@reach(child, level) == :within) == (old self).would_reach(plan, level)
  }

  prove levels == Level.all.filter(level => (old self).would_reach(plan, level))
  @deeds.extend(levels.map(level => Deed { generation: child, level, worker: child }))
  @shop.add_wear(child, Wear(levels.size))
}

// Why an elder won't take over a chore, if it won't.
pub fn Game.excuse(self, level: Level, elder: Size) -> Refusal? {
  claim (result is none) == allows(self, :help(level, elder))

  if @phase != :garden { return :wrong_time }
  if @worker(@youngest(), level) is not none { return :already_done }
  if not workshop.is_on_bench(elder, @youngest()) or @resting == elder { return :unavailable }
  if @reach(elder, level) != :within { return :out_of_reach }
  if @shop.wear[elder] + helping_wear > max_wear { return :worn_out }
  none
}

// An elder on the bench turns down a chore that's still open for one of three reasons, which the
// garden's board names.
pub proof fn has_three_excuses(game: Game, level: Level, elder: Size) {
  require game.phase == :garden and game.worker(game.generation(), level) is none
  require game.bench().has(elder)
  claim game.excuse(level, elder) is none | some(:unavailable | :out_of_reach | :worn_out)
  claim (game.excuse(level, elder) == :unavailable) == (game.resting == elder)
}

fn Game.help(edit self, level: Level, elder: Size) {
  if @excuse(level, elder) is some(refusal) { fail refusal }
  @deeds.push(Deed { generation: @youngest(), level, worker: elder })
  @shop.add_wear(elder, helping_wear)
}

// A bloom wilts for each chore that's left undone, and one opens if the child did them all alone.
pub fn Game.blooms_after(self) -> Int {
  spec child = @youngest()
  spec is_unaided = every level: Level {
    @deeds.has(Deed { generation: child, level, worker: child })
  }

  spec left = Level.all.count(level => not is_done(self, level))
  claim result == if is_unaided { min(@blooms + 1, 6) } else { max(@blooms - left, 0) }

  undone = Level.all.count(level => @worker(@youngest(), level) is none)
  opened = if @own_chores(@youngest()) == Level.all.size { 1 } else { 0 }
  (@blooms - undone + opened).clamp(0, max_blooms)
}

// The line ends with its last bloom, even in the fiftieth garden. Otherwise that garden wins.
fn Game.finish(edit self) {
  if @phase != :garden { fail Refusal.wrong_time }
  @blooms = @blooms_after()
  @resting = none
  @phase = if @blooms == 0 {
    :wilted
  } else if @youngest() == last_generation {
    :flourished
  } else {
    :workshop
  }
}

// The player is never stuck, since the parent can always build the whole child.
pub proof fn is_never_stuck(game: Game) {
  claim workshop.is_allowed(game.shop, game.shop.parents_plan())
}
