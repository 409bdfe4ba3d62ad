import ./diary
import ./family { Origin }
import ./parts { PerPart, Shape, Wear, blueprint }
import ./visit { won_game }

fn copies_of(legs: parts.Error, wears: [parts.Wear]) -> Family {
  var family = Family(PerPart { ..blueprint, legs })
  for wear in wears {
    family.add_child(PerPart { ..parts.per_part(_ => Origin.built(0, 0)), legs: :built(0, wear) })
  }

  family
}

test "a superlative has to beat every earlier robot, and a tie doesn't" {
  family = copies_of(-20, [3, 0, 0, 3, 0, 0, 4])
  expect captions(family)[1] == "The shortest legs yet."
  expect captions(family)[4] == "Looks up to the cabbages."
  expect captions(copies_of(-20, [0, 0, 3, 3]))[4] == "Looks up to the cabbages."
  expect captions(copies_of(-20, [0, 0, 3, 0, 0, 0, 4]))[7] == "The shortest legs yet."

  // This one is the shortest yet too, but that was said only six generations ago.
  expect captions(family)[7] == "Out of its depth in puddles."
  expect captions(copies_of(20, [3]))[1] == "Steps over the gate."
}

test "a nearly true robot gets a compliment, and a spare gets a mention" {
  var family = copies_of(7, [0])
  family.add_child(PerPart { ..parts.per_part(_ => Origin.built(0, 0)), eye: :factory })
  expect captions(family)[1] == "Almost worryingly normal."
  expect captions(family)[2] == "Very vain about its factory eye."
}

// Checks the words themselves, where the claims see only which caption was chosen.
pub fn expect_few_repeats(texts: [Text]) {
  for at, text in texts {
    expect texts.count(other => other == text) <= 2
    expect not texts[at + 1..min(at + 10, texts.size)].has(text)
  }
}

test "even fifty robots that are just alike have few repeats" {
  legs = parts.Error(each(0, 5, 40, -40))
  texts = captions(copies_of(legs, List.filled(50, Wear(0))))
  expect_few_repeats(texts)
  expect Set.of(texts[..=10]).size == 11 and Set.of(texts).size == 41
  expect texts[50]
    == if legs == 0 {
      "Perfect, after 50 generations of practice."
    } else {
      "Has 50 ancestors to blame."
    }
}

test "robots that have used up their lines get numbered ones, in turn" {
  expect captions(copies_of(5, List.filled(50, Wear(0))))[20..=24] == [
    "Could pass for the blueprint, in poor light.",
    "The best of 21 attempts, it says.",
    "Gets all 22 of its ancestors' names wrong.",
    "Answers to no. 23, eventually.",
    "Comes after 24 robots, which explains a lot.",
  ]
  expect captions(copies_of(0, List.filled(50, Wear(0))))[19..=21] == [
    "Fits the overalls exactly.",
    "Perfect, and knows it.",
    "Perfect, after 21 generations of practice.",
  ]
}

// Whether a line has a word that speaks of a fault, or of being only nearly right.
pub fn hints_at_a_fault(text: Str) -> Bool {
  hints = [
    "fault", "flaw", "error", "wrong", "worse", "blame", "almost", "nearly", "slight", "enough",
    "more or less", "pass", "hide", "notice", "explain", "eventually", "attempt",
  ]
  hints.any(hint => text.lower_ascii().contains(hint))
}

fn calls_it_perfect(text: Str) -> Bool {
  ["perfect", "exact", "true"].any(word => text.lower_ascii().contains(word))
}

const won_games_captions: [u8] = embed "golden/won_game_captions.txt"

test "a saved album keeps its captions" {
  game = diary.read(won_game)?.replay() else panic("the save wasn't loaded")
  expect captions(game.shop.family).join("\n") == won_games_captions.utf8_lossy().trim()
}

// A joke that belongs to each oddity.
const jokes: List<(Kind, Int, Text)> = [
  (:legs, 1, "Mostly trousers."),
  (:legs, -1, "Gets lost in the lettuce."),
  (:arm, 1, "Waves from the next garden."),
  (:arm, -1, "Gives very small hugs."),
  (:ruler, 1, "Always goes the extra inch."),
  (:ruler, -1, "Comes up a little short."),
  (:eye, 1, "An authority on clouds."),
  (:eye, -1, "Knows every worm by sight."),
  (:body, 1, "Enters the shed sideways."),
  (:body, -1, "Often used as a beanpole."),
]

test "each oddity has its own remarks" {
  for (kind, sign, joke) in jokes { expect on_oddity(kind, sign > 0).has(joke) }
  all = on_no_error
    + on_small_errors
    + jokes.flat_map(((kind, sign, _)) => on_oddity(kind, sign > 0))
  expect Set.of(all).size == all.size
}

fn is_true_of(text: Str, robots: [Robot], generation: Int) -> Bool {
  robot = robots[generation]
  has_error = Kind.all.any(kind => robot.shape.at(kind) != 0)
  if generation == 0 and has_error { return text == "Came from the factory only slightly wrong." }
  if text.starts_with("Very vain") {
    return Kind.all.all(kind => {
      text.contains(" {kind.label.lower_ascii()}") == (robot.origins.at(kind) == :factory)
    })
  }

  if not has_error { return calls_it_perfect(text) and not hints_at_a_fault(text) }
  if calls_it_perfect(text) { return false }
  if on_small_errors.has(text) { return Kind.all.all(kind => -10 < robot.shape.at(kind) < 10) }
  for (kind, sign, _) in jokes {
    out = sign * robot.shape.at(kind)
    if on_oddity(kind, sign > 0).has(text) { return out >= 10 }
    if text == superlative(kind, sign > 0) {
      return out >= 10 and robots[..generation].all(older => sign * older.shape.at(kind) < out)
    }
  }

  text.contains(" {generation}")
}

test "in any family, captions are true, seldom repeat, and stay as they are" (
  founder: Shape,
  choices: List<PerPart<(u8, Wear)>>,
) {
  var family = Family(founder), halfway = List<Text>()
  for generation in 1..=50 {
    choice =
      choices.get(generation % max(1, choices.size)) else parts.per_part(_ => (u8(1), Wear(0)))
    family.add_child(parts.per_part(kind => {
      (back, wear) = choice.at(kind)
      if back % 6 == 0 { Origin.factory } else { :built(Size(max(0, generation - back % 6)), wear) }
    }))

    if generation == 25 { halfway = captions(family) }
  }

  texts = captions(family)
  expect_few_repeats(texts)
  expect texts.size == 51 and texts[..=25] == halfway
  for generation, text in texts { expect is_true_of(text, family.robots, generation) }
}

// Drawn errors are hardly ever all 0. Here the first child is perfect and builds the rest, and each
// of those is perfect too, unless the drawn part is made with a notch of wear.
test "a robot is called perfect only if it is, and then nothing hints at a fault" (
  founder: Shape,
  children: List<(Kind?, Kind?)>,
) {
  var family = Family(founder)
  family.add_child(parts.per_part(_ => Origin.factory))
  for generation in 2..=50 {
    (spare, worn) = children.get(generation % max(1, children.size)) else (none, none)
    family.add_child(parts.per_part(kind => {
      if spare == kind {
        Origin.factory
      } else {
        :built(1, if worn == kind { 1 } else { 0 })
      }
    }))
  }

  texts = captions(family)
  expect_few_repeats(texts)
  for generation, text in texts {
    expect (text, is_true_of(text, family.robots, generation)) == (text, true)
  }
}

// Saved albums have this caption, and it's true.
test "a perfect robot is vain about its spare, even where that's been said once before" {
  var family = copies_of(0, [])
  with_spare_eye = PerPart { ..parts.per_part(_ => Origin.built(0, 0)), eye: :factory }
  family.add_child(with_spare_eye)
  for _ in 0..10 { family.add_child(parts.per_part(_ => Origin.built(0, 1))) }
  family.add_child(with_spare_eye)
  expect [1, 12].all(at => captions(family)[at] == "Very vain about its factory eye.")
}
