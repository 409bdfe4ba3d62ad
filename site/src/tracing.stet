// Follows an error back through the family.
import ./family { Family }
import ./parts { Kind }

pub type Source =
  | copied(builder: Size)
  | ruler(builder: Size)
  | eye(builder: Size)
  | wear(builder: Size)
  | trimmed
  | factory_flaw

// How much of a part's error came from one source.
pub data Share { source: Source, amount: Int }

// The older part that a share came from, whose own error can be traced in turn.
pub fn Share.older_part(self, kind: Kind) -> (Size, Kind)? {
  claim match @source {
    :copied(builder) => result == (builder, kind)
    :ruler(builder) => result == (builder, Kind.ruler)
    :eye(builder) => result == (builder, Kind.eye)
    :wear(_) | :trimmed | :factory_flaw => result is none
  }

  match @source {
    :copied(builder) => (builder, kind)
    :ruler(builder) => (builder, Kind.ruler)
    :eye(builder) => (builder, Kind.eye)
    else => none
  }
}

// How much of a part's error the rule puts down to a source, going by the family's records alone.
spec fn due_to(family: Family, generation: Size, kind: Kind, source: Source) -> Int {
  error = family.robots[generation].shape.at(kind)
  :built(by, wear) = family.robots[generation].origins.at(kind) else {
    return if source == :factory_flaw { error } else { 0 }
  }

  maker = family.robots[by].shape
  from_eye = if kind is :legs | :eye { maker.eye / 2 } else { -(maker.eye / 2) }
  match source {
    :copied(builder) if builder == by => maker.at(kind)
    :ruler(builder) if builder == by => maker.ruler / 2
    :eye(builder) if builder == by => from_eye
    :wear(builder) if builder == by => -wear
    :trimmed => error - (maker.at(kind) + maker.ruler / 2 + from_eye - wear)
    else => 0
  }
}

// Splits a part's error among its sources, leaving out those that added nothing.
pub fn shares(family: Family, generation: Size, kind: Kind) -> List<Share> {
  require generation < family.robots.size

  // Nothing is left unexplained.
  claim result.sum(share => share.amount) == family.robots[generation].shape.at(kind)

  // Only the part's own maker is blamed. It's always older, so every trail comes to an end.
  claim every share in result {
    match share.source {
      :copied(builder) | :ruler(builder) | :eye(builder) | :wear(builder) =>
        builder < generation and maker_of(family, generation, kind) == builder
      :trimmed => family.robots[generation].shape.at(kind).abs() == parts.max_error
      :factory_flaw => generation == 0
    }
  }

  // Each source that added anything is listed once, with just what it added.
  claim every share in result {
    share.amount == due_to(family, generation, kind, share.source)
  }

  claim every source: Source {
    listed = result.count(share => share.source == source)
    listed == if due_to(family, generation, kind, source) == 0 { 0 } else { 1 }
  }

  robot = family.robots[generation]
  var found = List<Share>()
  match robot.origins.at(kind) {
    :factory => add_share(edit found, :factory_flaw, robot.shape.at(kind))
    :built(by, wear) => {
      causes = parts.causes(family.robots[by].shape, wear, kind)
      add_share(edit found, :copied(by), causes.copied)
      add_share(edit found, :ruler(by), causes.ruler)
      add_share(edit found, :eye(by), causes.eye)
      add_share(edit found, :wear(by), causes.wear)
      add_share(edit found, :trimmed, causes.error() - causes.total())
    }
  }

  found
}

fn add_share(edit found: List<Share>, source: Source, amount: Int) {
  if amount != 0 { found.push(Share { source, amount }) }
}

// A trail never leads to an innocent part. It leads to one of the maker's own, whose error is large
// enough to account for the share, and which has sources to show in turn.
pub proof fn never_blames_a_sound_part(family: Family, generation: Size, kind: Kind, share: Share) {
  require generation < family.robots.size and shares(family, generation, kind).has(share)
  claim if share.older_part(kind) is some((older, part)) {
    maker_of(family, generation, kind) == older
      and family.robots[older].shape.at(part).abs() >= share.amount.abs() > 0
      and not shares(family, older, part).is_empty()
  }
}

// The robot that made a part, or none if the factory did.
pub fn maker_of(family: Family, generation: Size, kind: Kind) -> Size? {
  claim match family.robots[generation].origins.at(kind) {
    :factory => result is none
    :built(by, _) => result == by
  }

  if family.robots[generation].origins.at(kind) is :built(by, _) { by } else { none }
}

// The robots through which a part was handed down, from its owner back to the one that had it from
// the factory.
pub fn descent(family: Family, generation: Size, kind: Kind) -> List<Size> {
  require generation < family.robots.size
  claim result.first() == generation
  claim every at in 1..result.size { maker_of(family, result[at - 1], kind) == result[at] }
  claim maker_of(family, result[result.size - 1], kind) is none

  var line: List<Size> = [generation]
  while maker_of(family, line[line.size - 1], kind) is some(maker) { line.push(maker) }
  line
}
