// Follows an error back through the family.
import ./family { Family }
import ./parts { Kind }

pub type Source =
  | copied(builder: Size)
  | ruler(builder: Size)
  | eye(builder: Size)
  | wear(builder: Size)
  | trimmed
  | factory_flaw

// How much of a part's error came from one source.
pub data Share { source: Source, amount: Int }

// The older part that a share came from, whose own error can be traced in turn.
pub fn Share.older_part(self, kind: Kind) -> (Size, Kind)? {
  match @source {
    :copied(builder) => (builder, kind)
    :ruler(builder) => (builder, Kind.ruler)
    :eye(builder) => (builder, Kind.eye)
    else => none
  }
}

// Splits a part's error among its sources, leaving out those that added nothing.
pub fn shares(family: Family, generation: Size, kind: Kind) -> List<Share> {
  require generation < family.robots.size

  // Nothing is left unexplained.
  claim result.sum(share => share.amount) == family.robots[generation].shape.at(kind)

  // Only the part's own maker is blamed. It's always older, so every trail comes to an end.
  claim every share in result {
    match share.source {
      :copied(builder) | :ruler(builder) | :eye(builder) | :wear(builder) =>
        builder < generation and maker_of(family, generation, kind) == builder
      :trimmed => family.robots[generation].shape.at(kind).abs() == parts.max_error
      :factory_flaw => generation == 0
    }
  }

  robot = family.robots[generation]
  var found = List<Share>()
  match robot.origins.at(kind) {
    :factory => add_share(edit found, :factory_flaw, robot.shape.at(kind))
    :built(by, wear) => {
      causes = parts.causes(family.robots[by].shape, wear, kind)
      add_share(edit found, :copied(by), causes.copied)
      add_share(edit found, :ruler(by), causes.ruler)
      add_share(edit found, :eye(by), causes.eye)
      add_share(edit found, :wear(by), causes.wear)
      add_share(edit found, :trimmed, causes.error() - causes.total())
    }
  }

  found
}

fn add_share(edit found: List<Share>, source: Source, amount: Int) {
  if amount != 0 { found.push(Share { source, amount }) }
}

// The robot that made a part, or none if the factory did.
pub fn maker_of(family: Family, generation: Size, kind: Kind) -> Size? {
  if family.robots[generation].origins.at(kind) is :built(by, _) { by } else { none }
}

// The robots through which a part was handed down, from its owner back to the one that had it from
// the factory.
pub fn descent(family: Family, generation: Size, kind: Kind) -> List<Size> {
  require generation < family.robots.size
  claim result.first() == generation
  claim every at in 1..result.size { maker_of(family, result[at - 1], kind) == result[at] }
  claim maker_of(family, result[result.size - 1], kind) is none

  var line: List<Size> = [generation]
  while maker_of(family, line[line.size - 1], kind) is some(maker) { line.push(maker) }
  line
}
