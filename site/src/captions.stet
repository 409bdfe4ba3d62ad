// What's written under each robot's picture in the album.
import ./family { Family }
import ./parts { Kind }
import ./words

// An error smaller than this goes unremarked.
const noticeable = 10

pub fn caption(family: Family, generation: Size) -> Text {
  if generation == 0 { return "Came from the factory only slightly wrong." }

  robot = family.robots[generation]
  spares = Kind.all.filter(kind => robot.origins.at(kind) == :factory)
  if not spares.is_empty() {
    return "Very vain about its factory {words.part_list(spares)}."
  }

  oddities = Kind.all.filter(kind => robot.shape.at(kind).abs() >= noticeable)
  if oddities.is_empty() { return compliments[generation % compliments.size] }

  // Taking turns among the oddities, the records and the remarks keeps the album from repeating
  // itself.
  kind = oddities[generation % oddities.size]
  is_over = robot.shape.at(kind) > 0
  if sets_record(family, generation, kind) and generation % 3 == 1 { return record(kind, is_over) }
  remarks = remarks_on(kind, is_over)
  remarks[generation % remarks.size]
}

// Whether no earlier robot's part was as far out in the same direction.
fn sets_record(family: Family, generation: Size, kind: Kind) -> Bool {
  error = family.robots[generation].shape.at(kind)
  family.robots[..generation].all(older => older.shape.at(kind) * error.sign() < error.abs())
}

const compliments: List<Text> = [
  "Could pass for the blueprint, in poor light.",
  "Almost worryingly normal.",
  "Nothing wrong that a hat wouldn't hide.",
  "Only slightly worse.",
]

table record(kind: Kind, is_over: Bool) -> Str {
  :legs  | true  => "The longest legs yet."
  :legs  | false => "The shortest legs yet."
  :arm   | true  => "The longest work arm yet."
  :arm   | false => "The shortest work arm yet."
  :ruler | true  => "The longest ruler yet."
  :ruler | false => "The shortest ruler yet."
  :eye   | true  => "The most upturned eye yet."
  :eye   | false => "The most downcast eye yet."
  :body  | true  => "The biggest head yet."
  :body  | false => "The smallest head yet."
}

fn remarks_on(kind: Kind, is_over: Bool) -> List<Text> {
  match (kind, is_over) {
    (:legs, true) => [
      "Knows first when it's raining.",
      "Steps over the gate.",
      "Mostly trousers.",
      "Has never met its feet.",
      "Popular with nesting birds.",
    ]
    (:legs, false) => [
      "On speaking terms with the beetles.",
      "Takes two steps to your one.",
      "Gets lost in the lettuce.",
      "Very hard to knock over.",
      "Looks up to the cabbages.",
    ]
    (:arm, true) => [
      "Waves from the next garden.",
      "Can scratch anybody's back.",
      "Passes the salt unasked.",
      "Trips over its own elbow.",
      "Its hand arrives a day early.",
    ]
    (:arm, false) => [
      "Has never touched its toes.",
      "Gives very small hugs.",
      "Keeps its work close.",
      "Points at things hopefully.",
      "Can't reach its own switch.",
    ]
    (:ruler, true) => [
      "Thinks everyone is rather small.",
      "Generous to a fault.",
      "Insists its ruler is fine.",
      "Always goes the extra inch.",
      "Measures twice, wrongly.",
    ]
    (:ruler, false) => [
      "Thinks everyone is enormous.",
      "Comes up a little short.",
      "Exaggerates every marrow.",
      "Thrifty with the tin.",
      "Finds the garden vast.",
    ]
    (:eye, true) => [
      "An authority on clouds.",
      "Looks on the bright side.",
      "Finds the horizon suspicious.",
      "Often mistaken for proud.",
      "Has yet to notice the lawn.",
    ]
    (:eye, false) => [
      "Finds a lot of dropped screws.",
      "Believes the garden is on a hill.",
      "Shy, or possibly just crooked.",
      "Knows every worm by sight.",
      "Straightens straight pictures.",
    ]
    (:body, true) => [
      "Enters the shed sideways.",
      "A great thinker, by volume.",
      "Mistaken for the water butt.",
      "Gives welcome shade.",
      "Echoes when it rains.",
    ]
    (:body, false) => [
      "Often used as a beanpole.",
      "All neck and good intentions.",
      "Wears a thimble for a hat.",
      "Whistles in a high wind.",
      "Hides behind the rake.",
    ]
  }
}
