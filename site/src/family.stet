// The family's records: every robot's shape, and who made each of its parts.
import ./parts { Causes, Kind, PerPart, Shape, Wear }

// Where a part came from. A robot is known by its generation, and `wear` is how worn it was then.
pub type Origin = factory | built(by: Size, wear: Wear)

pub data Robot { shape: Shape, origins: PerPart<Origin> }

// The founder is generation 0. Robots are only ever added, so the records never change.
pub type Family { pub readonly robots: List<Robot> }
  claim @robots.size >= 1
  claim every kind: Kind { @robots[0].origins.at(kind) == :factory }
  // Every later part is a perfect spare, or is just what an earlier robot's faults made it.
  claim every generation in 1..@robots.size {
    every kind: Kind { is_explained(@robots, generation, kind) }
  }

spec fn is_explained(robots: [Robot], generation: Size, kind: Kind) -> Bool {
  error = robots[generation].shape.at(kind)
  match robots[generation].origins.at(kind) {
    :factory => error == 0
    :built(by, wear) => by < generation and error == parts.error_by(robots[by].shape, wear, kind)
  }
}

pub fn Family.new(founder: Shape) -> Family {
  Family { robots: [Robot { shape: founder, origins: parts.per_part(_ => Origin.factory) }] }
}

// The generation of the youngest robot.
pub fn Family.youngest(self) -> Size { @robots.size - 1 }

pub fn Family.knows(self, origin: Origin) -> Bool {
  match origin {
    :factory => true
    :built(by, _) => by < @robots.size
  }
}

// What went into a part from this origin. A factory's part has no builder, and so no causes.
pub fn Family.causes(self, origin: Origin, kind: Kind) -> Causes? {
  require @knows(origin)
  claim match origin {
    :factory => result is none
    :built(by, wear) => result == parts.causes(@robots[by].shape, wear, kind)
  }

  :built(by, wear) = origin else return none
  parts.causes(@robots[by].shape, wear, kind)
}

pub fn Family.error_from(self, origin: Origin, kind: Kind) -> parts.Error {
  require @knows(origin)

  :built(by, wear) = origin else return 0
  parts.error_by(@robots[by].shape, wear, kind)
}

// The robot that these origins would make.
pub fn Family.child(self, origins: PerPart<Origin>) -> Robot {
  Robot { shape: parts.per_part(kind => @error_from(origins.at(kind), kind)), origins }
}

pub fn Family.add_child(edit self, origins: PerPart<Origin>) {
  proved require every kind: Kind { @knows(origins.at(kind)) }
  claim @robots == old @robots + [(old self).child(origins)]

  @robots.push(@child(origins))
}

// The parts of a robot in which its makers' errors cancelled.
pub fn Family.happy_accidents(self, robot: Robot) -> List<Kind> {
  claim every kind: Kind {
    result.has(kind) == match robot.origins.at(kind) {
      :factory => false
      :built(by, wear) => pull_evenly(parts.causes(@robots[by].shape, wear, kind))
    }
  }

  Kind.all.filter(kind => @causes(robot.origins.at(kind), kind)?.cancel() else false)
}

// How many parts in the whole family are happy accidents. The album and the ending both show this.
pub fn Family.happy_parts(self) -> Int {
  claim result == @robots.sum(robot => Kind.all.count(kind => @happy_accidents(robot).has(kind)))

  prove every robot in @robots {
    @happy_accidents(robot).size == Kind.all.count(kind => @happy_accidents(robot).has(kind))
  }

  @robots.sum(robot => @happy_accidents(robot).size)
}

// The faults add up to nothing, though they pull at least 5 each way.
spec fn pull_evenly(causes: Causes) -> Bool {
  causes.copied + causes.ruler + causes.eye + causes.wear == 0
    and causes.copied.abs() + causes.ruler.abs() + causes.eye.abs() + causes.wear.abs() >= 10
}

// The album never stars a part that has any error.
pub proof fn stars_only_true_parts(family: Family, generation: Size, kind: Kind) {
  require generation < family.robots.size

  spec robot = family.robots[generation]
  claim if family.happy_accidents(robot).has(kind) { robot.shape.at(kind) == 0 }
}
