// What a robot can reach. Lengths are in millimeters, from the spot on the ground where it stands.
import ./parts { Shape }

pub type Millimeters = Int where -2000 <= it <= 2000

// x is forward and y is up.
pub data Point { x: Millimeters, y: Millimeters }

// From the hips to the shoulder. A body's error changes its girth and its head, and never this.
pub const chest_height = 160

pub fn leg_length(shape: Shape) -> Millimeters { 3 * (100 + shape.legs) }
pub fn arm_length(shape: Shape) -> Millimeters { 4 * (100 + shape.arm) }
pub fn shoulder_height(shape: Shape) -> Millimeters { leg_length(shape) + chest_height }

// An elbow folds only so far, so a long arm can't get at what's close by.
pub fn folded_length(shape: Shape) -> Millimeters { arm_length(shape) * 3 / 5 }

// A gap is rounded up, so that a robot never seems to miss by nothing.
pub type Reach = within | too_far(gap: Int) | too_close(gap: Int)

// The rule in full, with the blueprint's 300 mm legs and 400 mm arm: the work has to lie in the
// ring that the hand can sweep around the shoulder.
pub spec fn can_touch(shape: Shape, work: Point) -> Bool {
  arm = 400 + 4 * shape.arm
  folded = arm * 3 / 5
  rise = work.y - (300 + 3 * shape.legs + 160)
  folded * folded <= work.x * work.x + rise * rise <= arm * arm
}

spec fn square(length: Int) -> Int { length * length }

pub fn reach(shape: Shape, work: Point) -> Reach {
  claim (result == :within) == can_touch(shape, work)
  claim if result is :too_far(gap) | :too_close(gap) { gap > 0 }

  // A gap is the distance from the work to the nearer edge of the ring, rounded up.
  spec arm = 400 + 4 * shape.arm
  spec above = work.y - (460 + 3 * shape.legs)
  spec away = square(work.x) + square(above)
  claim if result is :too_far(gap) { square(arm + gap - 1) < away <= square(arm + gap) }
  claim if result is :too_close(gap) {
    square(arm * 3 / 5 - gap) <= away < square(arm * 3 / 5 - gap + 1)
  }

  rise: Int = work.y - shoulder_height(shape)
  squared: Int = work.x * work.x + rise * rise
  (longest, shortest) = (Int(arm_length(shape)), Int(folded_length(shape)))
  if squared > longest * longest { return :too_far((squared - 1).isqrt() + 1 - longest) }
  if squared < shortest * shortest { return :too_close(shortest - squared.isqrt()) }
  :within
}

// Nobody picks what hangs above its stretched arm, lies below it, or is over an arm's length away.
pub proof fn never_stretches(shape: Shape, work: Point) {
  require reach(shape, work) == :within
  claim work.y <= shoulder_height(shape) + arm_length(shape)
  claim work.y >= shoulder_height(shape) - arm_length(shape)
  claim work.x <= arm_length(shape)
}
