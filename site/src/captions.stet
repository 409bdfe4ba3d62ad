// What's written under each robot's picture in the album.
import ./family { Family, Robot }
import ./parts { Kind, blueprint }
import ./words

// An error smaller than this goes unremarked.
const noticeable = 10

// A robot that has run out of things to be said about it gets a line with its own number in it.
type Caption = remark(Text) | numbered(generation: Int, text: Text)

// All that's true of a robot, in the order that it's tried. Within each list, the best is first.
data Lines { remarks: List<Text>, fallbacks: List<Text> = [], numbered: Text }

// Every robot's caption, starting with the founder's. Captions aren't saved, so any change to how
// they're chosen rewrites the albums that players already have.
pub fn captions(family: Family) -> List<Text> {
  choose_all(family.robots).map(caption => match caption {
    :remark(text) | :numbered(_, text) => text
  })
}

// Each caption depends only on its robot and the older ones, so a later robot never changes it.
fn choose_all(robots: [Robot]) -> List<Caption> {
  claim result.size == robots.size
  claim every at in 0..result.size {
    if result[at] is :numbered(generation, _) { generation == at }
  }

  // No caption is used twice among ten generations in a row, or three times at all.
  claim every later in 0..result.size {
    every earlier in 0..later { result[earlier] != result[later] or later - earlier >= 10 }
  }

  claim every caption: Caption { result.count(it => it == caption) <= 2 }

  if robots.is_empty() { return [] }
  var chosen = choose_all(robots[..robots.size - 1])
  chosen.push(choose(lines_for(robots), chosen))
  chosen
}

pub proof fn never_changes(robots: [Robot], count: Int) {
  require 0 <= count <= robots.size
  claim choose_all(robots[..count]) == choose_all(robots)[..count]

  if count < robots.size { never_changes(robots[..robots.size - 1], count) }
}

fn choose(lines: Lines, earlier: [Caption]) -> Caption {
  claim match result {
    :remark(text) =>
      (lines.remarks.has(text) or lines.fallbacks.has(text)) and may_use(result, earlier)
    :numbered(generation, _) => generation == earlier.size
  }

  freshest(lines.remarks, earlier)
    else freshest(lines.fallbacks, earlier)
    else :numbered(earlier.size, lines.numbered)
}

// The first remark that's new to the album, or else the first that can bear repeating.
fn freshest(remarks: [Text], earlier: [Caption]) -> Caption? {
  options = remarks.map(text => Caption.remark(text))
  options.first_where(option => not earlier.has(option))
    else options.first_where(option => may_use(option, earlier))
}

fn may_use(caption: Caption, earlier: [Caption]) -> Bool {
  earlier.count(it => it == caption) < 2 and not earlier[max(0, earlier.size - 9)..].has(caption)
}

// The lines for the youngest of these robots.
fn lines_for(robots: [Robot]) -> Lines {
  generation = robots.size - 1
  robot = robots[generation]
  if robot.shape == blueprint {
    // A perfect robot would sooner be vain about its spares again, as it is in saved albums.
    return Lines {
      remarks: on_spares(robot),
      fallbacks: in_turn(on_no_error, generation),
      numbered: "Perfect, after {generation} generations of practice.",
    }
  }

  remarks: List<Text> = if generation == 0 {
    ["Came from the factory only slightly wrong."]
  } else {
    on_spares(robot) + on_errors(robots)
  }

  Lines { remarks, numbered: on_its_number(generation) }
}

fn on_spares(robot: Robot) -> List<Text> {
  spares = Kind.all.filter(kind => robot.origins.at(kind) == :factory)
  if spares.is_empty() { [] } else { ["Very vain about its factory {words.part_list(spares)}."] }
}

// What can be said of the youngest robot's errors, given that it has some.
fn on_errors(robots: [Robot]) -> List<Text> {
  generation = robots.size - 1
  shape = robots[generation].shape
  oddities = Kind.all.filter(kind => shape.at(kind).abs() >= noticeable)
  if oddities.is_empty() { return in_turn(on_small_errors, generation) }

  // A drifting family outdoes itself in nearly every generation, so only every third one may say
  // so, or superlatives would crowd out the jokes. Which third is arbitrary.
  may_boast = generation % 3 == 1

  // Taking turns among the oddities and their jokes keeps the album varied.
  var found = List<Text>()
  for kind in in_turn(oddities, generation) {
    is_over = shape.at(kind) > 0
    if may_boast and is_furthest_yet(robots, kind) { found.push(superlative(kind, is_over)) }
    found.append(in_turn(on_oddity(kind, is_over), generation))
  }

  found
}

fn on_its_number(generation: Int) -> Text {
  match generation % 5 {
    0 => "Has {generation} ancestors to blame."
    1 => "The best of {generation} attempts, it says."
    2 => "Gets all {generation} of its ancestors' names wrong."
    3 => "Answers to no. {generation}, eventually."
    else => "Comes after {generation} robots, which explains a lot."
  }
}

// All of the items, starting from a different one in each generation.
fn in_turn<T: Copy + Owned>(items: [T], generation: Int) -> List<T> {
  List.filled_by(items.size, at => items[(generation + at) % items.size])
}

// Whether no earlier robot's part was as far out as the youngest's, in the same direction.
fn is_furthest_yet(robots: [Robot], kind: Kind) -> Bool {
  error = robots[robots.size - 1].shape.at(kind)
  robots[..robots.size - 1].all(older => older.shape.at(kind) * error.sign() < error.abs())
}

const on_no_error: List<Text> = [
  "Perfect, and knows it.",
  "Exactly what the blueprint had in mind.",
  "True to the last rivet.",
  "Measures up perfectly.",
  "Perfect from top to toe.",
  "Exact in all five parts, and smug about it.",
  "Perfect, to the family's surprise.",
  "So true that the spirit level is jealous.",
  "The perfect robot for the catalog's cover.",
  "Fits the overalls exactly.",
]

// Each of these hints at an error, so none would do for a perfect robot.
const on_small_errors: List<Text> = [
  "Could pass for the blueprint, in poor light.",
  "Almost worryingly normal.",
  "Nothing wrong that a hat wouldn't hide.",
  "Only slightly worse.",
  "Close enough for gardening.",
  "Fits the overalls, more or less.",
  "Has its faults, but keeps them small.",
  "The neighbors haven't noticed a thing.",
  "Would nearly pass inspection.",
  "Wrong only in the details.",
]

table superlative(kind: Kind, is_over: Bool) -> Str {
  :legs  | true  => "The longest legs yet."
  :legs  | false => "The shortest legs yet."
  :arm   | true  => "The longest work arm yet."
  :arm   | false => "The shortest work arm yet."
  :ruler | true  => "The longest ruler yet."
  :ruler | false => "The shortest ruler yet."
  :eye   | true  => "The most upturned eye yet."
  :eye   | false => "The most downcast eye yet."
  :body  | true  => "The biggest head yet."
  :body  | false => "The smallest head yet."
}

fn on_oddity(kind: Kind, is_over: Bool) -> List<Text> {
  match (kind, is_over) {
    (:legs, true) => [
      "Knows first when it's raining.",
      "Steps over the gate.",
      "Mostly trousers.",
      "Has never met its feet.",
      "Popular with nesting birds.",
      "Has to kneel for the gossip.",
      "Ducks under the washing line.",
      "Wades where others swim.",
      "Takes a while to sit down.",
      "Crosses the lawn in three strides.",
    ]
    (:legs, false) => [
      "On speaking terms with the beetles.",
      "Takes two steps to your one.",
      "Gets lost in the lettuce.",
      "Very hard to knock over.",
      "Looks up to the cabbages.",
      "Shelters under the rhubarb.",
      "Regards the doorstep as a hill.",
      "Out of its depth in puddles.",
      "Walks under the wheelbarrow.",
      "Looks much the same sitting down.",
    ]
    (:arm, true) => [
      "Waves from the next garden.",
      "Can scratch anybody's back.",
      "Passes the salt unasked.",
      "Trips over its own elbow.",
      "Its hand arrives a day early.",
      "Shuts the gate without getting up.",
      "Buys its sleeves by the yard.",
      "Hugs go round twice.",
      "Weeds next door by accident.",
      "Shakes hands from a safe distance.",
    ]
    (:arm, false) => [
      "Has never touched its toes.",
      "Gives very small hugs.",
      "Keeps its work close.",
      "Points at things hopefully.",
      "Can't reach its own switch.",
      "Has never found its pockets.",
      "Waves mostly with the wrist.",
      "Asks for things to be passed.",
      "Itches in places it can't visit.",
      "Arm's length is quite intimate.",
    ]
    (:ruler, true) => [
      "Thinks everyone is rather small.",
      "Generous to a fault.",
      "Insists its ruler is fine.",
      "Always goes the extra inch.",
      "Measures twice, wrongly.",
      "Rounds everything up, with feeling.",
      "Leaves plenty of room to grow.",
      "Sows its peas a long way apart.",
      "Calls the pumpkin a fair start.",
      "Its ruler doubles as a flagpole.",
    ]
    (:ruler, false) => [
      "Thinks everyone is enormous.",
      "Comes up a little short.",
      "Exaggerates every marrow.",
      "Thrifty with the tin.",
      "Finds the garden vast.",
      "Wins every fishing story.",
      "Plants the leeks elbow to elbow.",
      "Believes itself ten feet tall.",
      "Cuts every shelf a bit shy.",
      "Walks miles to the shed, it says.",
    ]
    (:eye, true) => [
      "An authority on clouds.",
      "Looks on the bright side.",
      "Finds the horizon suspicious.",
      "Often mistaken for proud.",
      "Has yet to notice the lawn.",
      "Knows the swifts by name.",
      "Keeps stepping on the rake.",
      "Always first to see the moon.",
      "Addresses everybody's hat.",
      "Thinks things are looking up.",
    ]
    (:eye, false) => [
      "Finds a lot of dropped screws.",
      "Believes the garden is on a hill.",
      "Shy, or possibly just crooked.",
      "Knows every worm by sight.",
      "Straightens straight pictures.",
      "Recognizes people by their boots.",
      "Has heard good things about the sky.",
      "Never misses a slug.",
      "Takes a dim view, and a low one.",
      "Up to date on all the ants.",
    ]
    (:body, true) => [
      "Enters the shed sideways.",
      "A great thinker, by volume.",
      "Mistaken for the water butt.",
      "Gives welcome shade.",
      "Echoes when it rains.",
      "Takes two coats of paint.",
      "Has its own weather.",
      "No hat has ever fitted.",
      "Counts as a garden feature.",
      "Stands at the back, by request.",
    ]
    (:body, false) => [
      "Often used as a beanpole.",
      "All neck and good intentions.",
      "Wears a thimble for a hat.",
      "Whistles in a high wind.",
      "Hides behind the rake.",
      "Slips out between the railings.",
      "Has room for one thought at a time.",
      "Casts hardly any shadow.",
      "Sweet peas keep climbing it.",
      "Stays dry by dodging the drops.",
    ]
  }
}
