// The five parts of a robot, and how a builder's faults get into the parts that it makes.
import json { Json }

// An eye that tips up adds to the legs and the eye that it makes, and takes from the arms and the
// body. That's what `eye_sign` says.
pub table Kind | label: Str  | unit: Str | eye_sign: Int {
  legs         | "Legs"      | "%"       | 1
  arm          | "Work arm"  | "%"       | -1
  ruler        | "Ruler arm" | "%"       | -1
  eye          | "Eye"       | "°"       | 1
  body         | "Body"      | "%"       | -1
}

// One value for each part, such as its error or its maker.
pub data PerPart<T> { legs: T, arm: T, ruler: T, eye: T, body: T }
pub PerPart<T: Json> is Json

pub fn per_part<T>(value_for: fn(Kind) -> T) -> PerPart<T> {
  PerPart {
    legs: value_for(:legs),
    arm: value_for(:arm),
    ruler: value_for(:ruler),
    eye: value_for(:eye),
    body: value_for(:body),
  }
}

pub fn PerPart.at<T: Copy>(self, kind: Kind) -> T {
  match kind {
    :legs => @legs
    :arm => @arm
    :ruler => @ruler
    :eye => @eye
    :body => @body
  }
}

// Most claims read a part through `at`, so a mix-up there would be in them too.
pub proof fn at_reads_the_named_part(shape: Shape) {
  claim shape.at(:legs) == shape.legs
    and shape.at(:arm) == shape.arm
    and shape.at(:ruler) == shape.ruler
    and shape.at(:eye) == shape.eye
    and shape.at(:body) == shape.body
}

// The workbench can't hold a part that's further from the blueprint than this, and trims it to fit.
pub const max_error = 80
pub const max_wear = 8

// How far a part is from the blueprint. An eye's is in degrees, and the others' are in percent.
pub type Error = Int where -max_error <= it <= max_error
pub type Wear = Int where 0 <= it <= max_wear

// All that can be measured of a robot's shape.
pub type Shape = PerPart<Error>

pub const blueprint: Shape = PerPart { legs: 0, arm: 0, ruler: 0, eye: 0, body: 0 }

// What each of a builder's faults adds to a part that it makes.
pub data Causes { copied: Error, ruler: Error, eye: Error, wear: Error }

pub fn causes(builder: Shape, wear: Wear, kind: Kind) -> Causes {
  Causes {
    copied: builder.at(kind),
    ruler: builder.ruler / 2,
    eye: kind.eye_sign * (builder.eye / 2),
    wear: -wear,
  }
}

pub fn Causes.total(self) -> Int { @copied + @ruler + @eye + @wear }

pub fn Causes.error(self) -> Error { @total().clamp(-max_error, max_error) }

// The error of the part that this builder would make. Nothing is left to chance.
pub fn error_by(builder: Shape, wear: Wear, kind: Kind) -> Error {
  spec from_eye = if kind is :legs | :eye { builder.eye / 2 } else { -(builder.eye / 2) }
  spec total = builder.at(kind) + builder.ruler / 2 + from_eye - wear
  claim result == max(-80, min(total, 80))

  // A builder with true tools and fresh joints is never blamed for a new error.
  claim if builder.ruler == 0 and builder.eye == 0 and wear == 0 { result == builder.at(kind) }

  causes(builder, wear, kind).error()
}

// Errors count as cancelling only if they pull at least this far each way.
const least_pull = 5

// Whether real faults pulled both ways, and left the part exactly as the blueprint has it.
pub fn Causes.cancel(self) -> Bool {
  upward = max(@copied, 0) + max(@ruler, 0) + max(@eye, 0)
  @total() == 0 and upward >= least_pull
}

// What a builder's ruler and eye together add to a part.
pub fn touch(builder: Shape, kind: Kind) -> Int {
  claim error_by(builder, 0, kind) == max(-80, min(builder.at(kind) + result, 80))

  from = causes(builder, 0, kind)
  from.ruler + from.eye
}
