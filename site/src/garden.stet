// The garden, which changes over the years, and the three chores that it sets each generation.
import json { Json }
import random
import ./parts { PerPart, Shape }
import ./reach { Point }

pub const last_generation = 50
const generations_a_chapter = 10

// A family's number. It decides the founder's flaws, the names and where the work is.
pub type Seed = Int where 0 <= it <= 999_999

pub type Level = high | near | low
pub Level is Json

pub table Task | label: Str {
  sunflower    | "Dust the sunflower"
  feeder       | "Fill the bird feeder"
  apple        | "Pick the apple"
  lantern      | "Light the lantern"
  tomato       | "Pick the tomato"
  rose         | "Prune the rose"
  cattail      | "Comb the cattail"
  cactus       | "Tickle the cactus"
  strawberry   | "Pick the strawberry"
  mushroom     | "Polish the mushroom"
  frog         | "Greet the frog"
  snail        | "Evict the snail"
}

// `legs` and `arm` are the errors that suit the garden best by the end of the chapter.
pub table Chapter | title: Str         | legs: Int | arm: Int | high: Task | near: Task | low: Task {
  kitchen         | "The Kitchen Beds" | 4         | 0        | :sunflower | :tomato    | :strawberry
  orchard         | "The Orchard"      | 32        | 4        | :apple     | :rose      | :mushroom
  pond            | "The Lily Pond"    | 14        | 32       | :feeder    | :cattail   | :frog
  rockery         | "The Rockery"      | -24       | 14       | :sunflower | :cactus    | :snail
  evening         | "The Night Garden" | -32       | -18      | :lantern   | :rose      | :mushroom
}

pub table forecast(chapter: Chapter) -> Str {
  :kitchen => "Ordinary work, for an ordinary robot."
  :orchard => "The trees are growing, so breed for long legs."
  :pond    => "The work drifts out over the water, so breed for a long arm."
  :rockery => "Everything hugs the ground, so breed for short legs."
  :evening => "The paths close in, so breed for a short arm."
}

pub data Chore { level: Level, task: Task, work: Point }

fn chapter_number(generation: Int) -> Int {
  (generation.clamp(1, last_generation) - 1) / generations_a_chapter
}

pub fn chapter_of(generation: Int) -> Chapter { Chapter.all[chapter_number(generation)] }

pub fn Chapter.first_generation(self) -> Int { Int(self) * generations_a_chapter + 1 }

// The shape that the garden is laid out for. It moves a little with every generation.
pub fn ideal(generation: Int) -> Shape {
  chapter = chapter_of(generation)
  before = Chapter.all.get(Int(chapter) - 1)
  elapsed = generation.clamp(0, last_generation) - chapter.first_generation() + 1
  PerPart {
    ..parts.blueprint,
    legs: partway(before?.legs else 0, chapter.legs, elapsed),
    arm: partway(before?.arm else 0, chapter.arm, elapsed),
  }
}

fn partway(from: Int, to: Int, elapsed: Int) -> Int {
  from + (to - from) * elapsed / generations_a_chapter
}

// Even the lowest work is this many millimeters off the ground.
const lowest_work = 70

// Each chore is just inside an edge of what the ideal robot can reach, so the three together leave
// room for only so much error. That room shrinks over the years.
pub fn chore(seed: Seed, generation: Size, level: Level) -> Chore {
  // No chore is impossible, or underground, and one shape of robot can do all three.
  claim reach.can_touch(ideal(generation), result.work) and result.work.y > 0

  var dice = random.stream(seed, generation * Level.all.size + Int(level))
  (shape, chapter) = (ideal(generation), chapter_of(generation))
  room = 50 - min(generation, last_generation) / 5 + dice.below(26)
  stretch = reach.arm_length(shape) - room
  (task, distance, slope) = match level {
    :high => (chapter.high, stretch, 70 + dice.below(21))
    :near => (chapter.near, reach.folded_length(shape) + room * 3 / 5, dice.below(51) - 25)
    :low => (chapter.low, stretch, -55 - dice.below(26))
  }

  shoulder = reach.shoulder_height(shape)
  rise = max(distance * slope / 100, lowest_work - shoulder)
  prove -32 <= shape.legs <= 32 and -18 <= shape.arm <= 32
  prove reach.folded_length(shape) < distance <= reach.arm_length(shape)
  prove -distance <= rise <= distance
  proof lands_in_the_ring(
    reach.folded_length(shape),
    reach.arm_length(shape),
    distance,
    rise,
    (distance * distance - rise * rise).isqrt(),
  )
  Chore {
    level,
    task,
    work: Point { x: (distance * distance - rise * rise).isqrt(), y: shoulder + rise },
  }
}

// Rounding `across` down brings the work less than a millimeter nearer to the shoulder.
proof fn lands_in_the_ring(inner: Int, outer: Int, distance: Int, rise: Int, across: Int) {
  require 0 <= inner < distance <= outer and across >= 0
  require across * across <= distance * distance - rise * rise < (across + 1) * (across + 1)
  claim inner * inner <= across * across + rise * rise <= outer * outer
}

// The founder is a factory second. Its ruler is a little long, which makes up for its wear at
// first.
pub fn founder(seed: Seed) -> Shape {
  var dice = random.stream(seed, 0)
  tilt = 2 + dice.below(4)
  PerPart {
    legs: dice.below(7) - 3,
    arm: dice.below(7) - 3,
    ruler: 2 + dice.below(4),
    eye: if dice.below(2) == 0 { tilt } else { -tilt },
    body: dice.below(7) - 3,
  }
}
