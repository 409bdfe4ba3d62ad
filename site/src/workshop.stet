// The workshop: who may build a part, how that wears them, and the box of factory spares.
import json { Json }
import ./family { Family, Origin, Robot }
import ./parts { Kind, PerPart, Shape, Wear, max_wear }

// A child's parent and the four robots before it are still at work. Older ones have retired.
pub const bench_size = 5
pub const starting_spares = 5
const founders_wear = 2

pub type Maker = factory | robot(Size)
pub Maker is Json

// The player's choices for one child. One robot may rest, which takes away all of its wear.
pub data Plan { makers: PerPart<Maker>, resting: Size? = none }
pub Plan is Json

pub fn Plan.jobs_for(self, maker: Maker) -> Int {
  claim result == Kind.all.count(kind => @makers.at(kind) == maker)

  [@makers.legs, @makers.arm, @makers.ruler, @makers.eye, @makers.body].count(it => it == maker)
}

pub fn Plan.with_maker(self, kind: Kind, maker: Maker) -> Plan {
  claim result.makers.at(kind) == maker and result.resting == @resting
  claim every other: Kind {
    other == kind or result.makers.at(other) == @makers.at(other)
  }

  Plan { ..self, makers: parts.per_part(it => if it == kind { maker } else { @makers.at(it) }) }
}

// The oldest robot that's still at work while this generation is built and gardens.
pub fn oldest_on_bench(generation: Size) -> Size { max(0, generation - bench_size) }

pub fn is_on_bench(robot: Size, generation: Size) -> Bool {
  oldest_on_bench(generation) <= robot < generation
}

pub type Objection = off_the_bench | resting | worn_out | no_spares

pub type Workshop {
  pub readonly family: Family,
  pub readonly wear: List<Wear>,
  pub readonly spares: Size,
}
  claim @wear.size == @family.robots.size
  // Each spare is either in the box or in a robot. The founder's parts were never spares.
  claim @spares + @family.robots[1..].sum(factory_parts) == starting_spares

spec fn factory_parts(robot: Robot) -> Int {
  from = robot.origins
  [from.legs, from.arm, from.ruler, from.eye, from.body].count(origin => origin == :factory)
}

pub fn Workshop.new(founder: Shape) -> Workshop {
  Workshop { family: Family(founder), wear: [founders_wear], spares: starting_spares }
}

// The plan that each generation starts from, in which the parent builds everything.
pub fn Workshop.parents_plan(self) -> Plan {
  claim every kind: Kind { result.makers.at(kind) == :robot(@family.youngest()) }
  claim result.resting is none

  Plan { makers: parts.per_part(_ => Maker.robot(@family.youngest())) }
}

// Why the plan can't be carried out, if it can't.
pub fn Workshop.objection(self, plan: Plan) -> Objection? {
  claim (result is none) == is_allowed(self, plan)
  claim if result is some(objection) { applies(self, plan, objection) }

  if plan.jobs_for(:factory) > @spares { return :no_spares }
  if plan.resting is some(robot) and not is_on_bench(robot, @wear.size) { return :off_the_bench }
  for kind in Kind.all {
    :robot(robot) = plan.makers.at(kind) else continue
    if not is_on_bench(robot, @wear.size) { return :off_the_bench }
    if plan.resting == robot { return :resting }
    if @wear[robot] + plan.jobs_for(:robot(robot)) > max_wear { return :worn_out }
  }

  none
}

pub spec fn is_allowed(shop: Workshop, plan: Plan) -> Bool {
  born = shop.family.robots.size
  has_spares = plan.jobs_for(:factory) <= shop.spares
  may_rest = if plan.resting is some(robot) { born - 5 <= robot < born } else { true }
  may_build = every kind: Kind {
    if plan.makers.at(kind) is :robot(robot) {
      born - 5 <= robot < born
        and plan.resting != robot
        and shop.wear[robot] + plan.jobs_for(:robot(robot)) <= 8
    }
  }

  has_spares and may_rest and may_build
}

// Whether the plan really has this fault.
spec fn applies(shop: Workshop, plan: Plan, objection: Objection) -> Bool {
  born = shop.family.robots.size
  if objection == :no_spares { return plan.jobs_for(:factory) > shop.spares }
  if plan.resting is some(robot) and not (born - 5 <= robot < born) {
    return objection == :off_the_bench
  }

  any kind: Kind {
    plan.makers.at(kind) is :robot(robot)
      and if not (born - 5 <= robot < born) {
        objection == :off_the_bench
      } else if plan.resting == robot {
        objection == :resting
      } else {
        objection == :worn_out and shop.wear[robot] + plan.jobs_for(:robot(robot)) > 8
      }
  }
}

// Why this maker can't be given another of an allowed plan's parts, if there's one that it can't.
pub fn Workshop.objection_to(self, plan: Plan, maker: Maker) -> Objection? {
  // There's a reason just when a choice is refused, and that one reason does for them all.
  claim (result is none) == every kind: Kind { is_allowed(self, plan.with_maker(kind, maker)) }
  claim if is_allowed(self, plan) {
    every kind: Kind {
      if @objection(plan.with_maker(kind, maker)) is some(objection) { result == objection }
    }
  }

  // The reason is true of this maker.
  claim if is_allowed(self, plan) and result is some(objection) {
    is_true_of(self, plan, maker, objection)
  }

  prove every kind: Kind {
    if is_allowed(self, plan) and @objection(plan.with_maker(kind, maker)) is some(objection) {
      is_true_of(self, plan, maker, objection)
    }
  } by {
    blames_the_new_maker(self, plan, kind, maker)
  }

  Kind.all.filter_map(kind => @objection(plan.with_maker(kind, maker))).first()
}

spec fn is_true_of(shop: Workshop, plan: Plan, maker: Maker, objection: Objection) -> Bool {
  :robot(robot) = maker else return objection == :no_spares and plan.jobs_for(maker) == shop.spares
  born = shop.family.robots.size
  if not (born - 5 <= robot < born) { return objection == :off_the_bench }
  if plan.resting == robot { return objection == :resting }
  objection == :worn_out and shop.wear[robot] + plan.jobs_for(maker) == 8
}

// Handing over one part can only overwork the maker that takes it.
proof fn blames_the_new_maker(shop: Workshop, plan: Plan, kind: Kind, maker: Maker) {
  spec option = plan.with_maker(kind, maker)
  claim if is_allowed(shop, plan) and shop.objection(option) is some(objection) {
    is_true_of(shop, plan, maker, objection)
  }

  prove option.jobs_for(maker) <= plan.jobs_for(maker) + 1
  prove every other: Maker {
    other == maker or option.jobs_for(other) <= plan.jobs_for(other)
  }
}

// What the records would say of a part that this maker made now.
pub fn Workshop.origin(self, maker: Maker) -> Origin {
  match maker {
    :factory => :factory
    :robot(robot) => :built(robot, @wear[robot])
  }
}

// The child that the plan would make.
pub fn Workshop.preview(self, plan: Plan) -> Robot {
  // This covers a plan that would be refused too, since the board shows what every maker would do.
  claim every kind: Kind {
    (origin, error) = (result.origins.at(kind), result.shape.at(kind))
    match plan.makers.at(kind) {
      :factory => origin == :factory and error == 0
      :robot(robot) => origin == :built(robot, @wear[robot])
        and error == parts.error_by(@family.robots[robot].shape, @wear[robot], kind)
    }
  }

  @family.child(parts.per_part(kind => @origin(plan.makers.at(kind))))
}

// Each part wears its builder by one, but only once the whole child is made.
pub fn Workshop.wear_after(self, plan: Plan, robot: Size) -> Int {
  claim if plan.resting == robot { result == 0 }
  claim if plan.resting != robot {
    result == @wear[robot] + Kind.all.count(kind => plan.makers.at(kind) == :robot(robot))
  }

  if plan.resting == robot { 0 } else { @wear[robot] + plan.jobs_for(:robot(robot)) }
}

pub fn Workshop.build(edit self, plan: Plan) {
  claim succeeds == is_allowed(old self, plan)
  claim if fails { identical(self, old self) }
  claim if succeeds {
    @family.robots == old @family.robots + [(old self).preview(plan)]
  }

  claim if succeeds { @spares == old @spares - plan.jobs_for(:factory) }
  claim if succeeds { @wear[@wear.size - 1] == 0 }
  claim if succeeds {
    every robot in 0..old @wear.size { @wear[robot] == (old self).wear_after(plan, robot) }
  }

  // The recorded maker is the one that was chosen, with the wear that it really had.
  claim if succeeds {
    every kind: Kind {
      recorded = @family.robots[@family.youngest()].origins.at(kind)
      match plan.makers.at(kind) {
        :factory => recorded == :factory
        :robot(robot) => recorded == :built(robot, (old @wear)[robot])
      }
    }
  }

  if @objection(plan) is some(objection) { fail objection }
  origins = parts.per_part(kind => @origin(plan.makers.at(kind)))
  @wear = List.filled_by(@wear.size, robot => Wear(@wear_after(plan, robot)))
  @wear.push(0)
  @spares -= plan.jobs_for(:factory)
  @family.add_child(origins)
}

pub fn Workshop.add_wear(edit self, robot: Size, amount: Wear) {
  require robot < @wear.size and @wear[robot] + amount <= max_wear

  @wear[robot] += amount
}
