// How a robot looks: its paint, its proportions and the pose of its arm. Lengths are in
// millimeters, as in reach.stet, but y runs down as it does in SVG.
import ./family { Family, Origin, Robot }
import ./parts { Kind, PerPart, Shape }
import ./reach { Point }
import ./tracing

// Every robot has its own tin of paint, which it uses on all that it makes.
pub data Paint { hue: Int, chroma: F64 }

pub const bare_steel = Paint { hue: 240, chroma: 0.015 }

// Turning by the golden angle keeps neighbors on the bench far apart in color.
pub fn paint_of(generation: Size) -> Paint {
  Paint { hue: (35 + generation * 137) % 360, chroma: 0.13 }
}

pub fn paint_from(origin: Origin) -> Paint {
  if origin is :built(by, _) { paint_of(by) } else { bare_steel }
}

// A part's bend is only for looks, and changes none of its measurements.
pub data Figure { shape: Shape, paints: PerPart<Paint>, bends: PerPart<F64> }

pub fn figure(family: Family, robot: Robot) -> Figure {
  claim result.shape == robot.shape

  Figure {
    shape: robot.shape,
    paints: parts.per_part(kind => paint_from(robot.origins.at(kind))),
    bends: parts.per_part(kind => F64(bend(family, robot.origins.at(kind), kind))),
  }
}

const max_bend = 60

// Each maker copies the bend of its own part and adds some of its eye's tilt, so bends build up
// down the line until a spare starts it afresh.
pub fn bend(family: Family, origin: Origin, kind: Kind) -> Int {
  :built(by, _) = origin else return 0
  tilts = tracing.descent(family, by, kind).sum(maker => Int(family.robots[maker].shape.eye))
  (tilts / 4).clamp(-max_bend, max_bend)
}

pub fn Figure.hip_y(self) -> F64 { -F64(reach.leg_length(@shape)) }
pub fn Figure.shoulder_y(self) -> F64 { -F64(reach.shoulder_height(@shape)) }
pub fn Figure.arm(self) -> F64 { F64(reach.arm_length(@shape)) }
pub fn Figure.folded_arm(self) -> F64 { F64(reach.folded_length(@shape)) }
pub fn Figure.ruler(self) -> F64 { 2.6 * F64(100 + @shape.ruler) }

// A figure's limbs are the ones that `reach.can_touch` judges, to the millimeter.
pub proof fn has_the_actual_limbs(drawn: Figure) {
  claim drawn.hip_y() == -F64(300 + 3 * drawn.shape.legs)
  claim drawn.shoulder_y() == -F64(300 + 3 * drawn.shape.legs + 160)
  claim drawn.arm() == F64(400 + 4 * drawn.shape.arm)
  claim drawn.folded_arm() == F64((400 + 4 * drawn.shape.arm) * 3 / 5)
}

// A big body is stout, with a big head. A small one is thin, with a pinhead on a long neck.
pub fn Figure.girth(self) -> F64 { 200.0 + 1.5 * F64(@shape.body) }
pub fn Figure.head_scale(self) -> F64 { 1.0 + F64(@shape.body) / 140.0 }
pub fn Figure.neck(self) -> F64 { 30.0 + 2.6 * F64(max(0, -@shape.body)) }
pub fn Figure.chin_y(self) -> F64 { @shoulder_y() - 45.0 - @neck() }

pub fn Figure.left_edge(self) -> F64 {
  -@girth() - 130.0 - @ruler() * (0.3 - min(0.0, @bends.ruler) / 150.0)
}

// To the tip of the antenna, or of the ruler if that's higher.
pub fn Figure.height(self) -> F64 {
  max(
    (280.0 + @bends.body.abs() * 0.6) * @head_scale() - @chin_y(),
    @ruler() - 60.0 - @shoulder_y(),
  )
}

// The turn of each joint of the work arm, in degrees clockwise. Its two halves are equally long.
pub data Pose { shoulder: F64, elbow: F64 }

pub const waving = Pose { shoulder: 22.0, elbow: -96.0 }
pub const dozing = Pose { shoulder: 70.0, elbow: -100.0 }

// The direction of the work from the shoulder, in radians clockwise.
fn Figure.bearing(self, work: Point) -> F64 { (-F64(work.y) - @shoulder_y()).atan2(F64(work.x)) }

// How far from the shoulder the hand is, when it's as near to the work as it can get.
fn Figure.extension(self, work: Point) -> F64 {
  F64(work.x).hypot(F64(work.y) + @shoulder_y()).clamp(@folded_arm(), @arm())
}

// Puts the hand on the work, or as near to it as the arm allows.
pub fn Figure.pose_for(self, work: Point) -> Pose {
  bearing = @bearing(work)
  spread = (@extension(work) / @arm()).acos().to_degrees()

  // The elbow points up for low work, which keeps it out of the soil.
  turn = if bearing > 0.0 { -spread } else { spread }
  Pose { shoulder: bearing.to_degrees() + turn, elbow: -2.0 * turn }
}

// A place in a drawing.
pub data Spot { x: F64, y: F64 }

// The cross that marks a miss is this big, and its middle is this far from the work.
pub const cross_radius = 70.0
const cross_offset = 165.0

// Where a miss's cross goes. The hand is always in line with the shoulder and the work, so a cross
// that's to one side of that line never meets it.
pub fn Figure.cross_for(self, work: Point) -> Spot {
  bearing = @bearing(work)
  aside = if bearing > 0.0 { cross_offset } else { -cross_offset }
  Spot { x: F64(work.x) + aside * bearing.sin(), y: -F64(work.y) - aside * bearing.cos() }
}

// The part of the garden that a chore's picture shows.
pub data Frame { left: F64, top: F64, width: F64, height: F64 }

const hand_radius = 60.0

// The view pulls back for a tall robot or high work, and to keep the hand and a cross in sight. A
// long arm that can't fold far enough may put its hand well past the work, or down in the soil.
pub fn Figure.frame_for(self, work: Point) -> Frame {
  (bearing, distance) = (@bearing(work), @extension(work))
  hand = Spot { x: distance * bearing.cos(), y: @shoulder_y() + distance * bearing.sin() }
  right = max(hand.x + hand_radius, F64(work.x) + cross_offset + cross_radius)
  bottom = max(75.0, hand.y + hand_radius)
  tallest = max(max(925.0, @height() + 40.0), max(F64(work.y) + 350.0, hand_radius - hand.y))
  height = max(tallest + bottom, (right - @left_edge()) / 1.2)
  width = height * 1.2
  left = min(max(90.0 - width / 2.0, right - width), @left_edge())
  Frame { left, top: bottom - height, width, height }
}
