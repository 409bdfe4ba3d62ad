import test_tabs { BrowserTab, css }
import ./game { Game }
import ./garden { Seed }
import ./gardener
import ./parts { Kind, PerPart }
import ./visit { numbers, open_game, open_garden_for_parsnip, open_save, save_of }

with test_tabs

// The shapes of family 0, when each robot is built by its parent.
const line: List<PerPart<F64>> = [
  PerPart { legs: 2.0, arm: -3.0, ruler: 3.0, eye: -4.0, body: 3.0 },
  PerPart { legs: -1.0, arm: -2.0, ruler: 4.0, eye: -7.0, body: 4.0 },
  PerPart { legs: -5.0, arm: 0.0, ruler: 6.0, eye: -11.0, body: 6.0 },
  PerPart { legs: -10.0, arm: 5.0, ruler: 11.0, eye: -16.0, body: 11.0 },
  PerPart { legs: -16.0, arm: 15.0, ruler: 21.0, eye: -22.0, body: 21.0 },
  PerPart { legs: -20.0, arm: 33.0, ruler: 39.0, eye: -26.0, body: 39.0 },
  PerPart { legs: -15.0, arm: 64.0, ruler: 70.0, eye: -21.0, body: 70.0 },
  PerPart { legs: 10.0, arm: 80.0, ruler: 80.0, eye: 4.0, body: 80.0 },
]

// How far a length is from the blueprint's, to a hundredth of a percent.
fn error_of(length: F64, true_length: F64) -> F64 {
  ((length / true_length - 1.0) * 10000.0).round() / 100.0
}

// Works out a robot's errors from its drawing alone, and checks that its pieces are joined up.
fn measure(tab: BrowserTab, place: Str) -> PerPart<F64> {
  // A leg starts inside the body, and goes straight down to the hip, then to the knee and the foot.
  legs = [2, 3].map(nth => numbers(tab, "{place} .legs:nth-child({nth}) .tube", "d"))
  hip = legs[0][1] + legs[0][2]
  for leg in legs {
    expect leg[1] + leg[2] == hip and hip < leg[4] < leg[6] and leg[6] == -24.0
  }

  trunk = "{place} .body rect.painted"
  expect numbers(tab, trunk, "y")[0] + numbers(tab, trunk, "height")[0] == hip + 8.0
  expect numbers(tab, "{place} .arm", "transform") == [0.0, hip - 160.0]

  // The forearm stops at the wrist, which is 34 mm short of the middle of the hand.
  upper_arm = numbers(tab, "{place} .upper-arm > .tube", "d")[4]
  forearm = numbers(tab, "{place} .forearm > :nth-child(2)", "d")[4] + 34.0
  expect numbers(tab, "{place} .upper-arm > g", "transform") == [upper_arm, 0.0]
  expect numbers(tab, "{place} .forearm > :nth-child(4)", "d")[0] == forearm + 8.0
  expect forearm == upper_arm

  PerPart {
    legs: error_of(-hip, 300.0),
    arm: error_of(upper_arm + forearm, 400.0),
    ruler: error_of(numbers(tab, "{place} .ruler rect", "height")[0], 260.0),
    eye: -numbers(tab, "{place} .eye", "transform")[2],
    body: (numbers(tab, trunk, "width")[0] - 200.0) / 1.5,
  }
}

test "the workshop draws each ancestor, and the planned child, with its own measurements" {
  tab = open_game(4)
  for robot in 0..5 {
    expect measure(tab, ".ancestor[data-generation='{robot}']") == line[robot]
  }

  places = [".stand", ".scene-high", ".scene-near", ".scene-low"]
  for place in places { expect measure(tab, place) == line[5] }
  tab.click("Legs by the factory")
  for place in places {
    expect measure(tab, place) == PerPart { ..line[5], legs: 0.0 }
  }
}

test "the look ahead and its records draw each foretold robot with its own measurements" {
  tab = open_game(3)
  for nth in 1..=4 {
    expect measure(tab, ".prospect:nth-child({nth})") == line[3 + nth]
  }

  tab.click("Crank's record")
  expect measure(tab, ".sitter") == line[6]
}

test "a chore that an elder took over is drawn with the elder's limbs" {
  tab = open_garden_for_parsnip()
  tab.click("Pick the tomato: ask Parsnip")
  expect measure(tab, ".scene-near") == line[1]
  for place in [".stand", ".scene-high", ".scene-low"] { expect measure(tab, place) == line[5] }
}

test "the ending, the album and a record draw each robot with its own measurements" {
  tab = open_game(7)
  for robot, shape in line {
    expect measure(tab, ".group > :nth-child({robot + 3})") == shape
  }

  tab.click("Open the album")
  for robot, shape in line {
    expect measure(tab, ".photos > :nth-child({robot + 1})") == shape
  }

  tab.type("Generation", "3")
  expect measure(tab, ".flip-book") == line[3]
  tab.click(css(".photo", showing: "Thistle"))
  expect measure(tab, ".sitter") == line[5]
}

// Each family is bred for a while and then neglected, until every part has run out to a limit.
test "robots are drawn to measure all the way out to both limits of every part" {
  set_time_limit(120s)
  (seed, bred, limits) = each(
    (Seed(6), 4, PerPart { legs: -80, arm: 80, ruler: 80, eye: -80, body: 80 }),
    (Seed(29), 12, PerPart { legs: 80, arm: -80, ruler: -80, eye: 80, body: -80 }),
  )
  var game = Game(seed)
  var moves = gardener.play(edit game, :breeder, bred)
  moves.append(gardener.play(edit game, :careless))
  robots = game.shop.family.robots
  expect Kind.all.all(kind => robots.any(robot => robot.shape.at(kind) == limits.at(kind)))

  tab = open_save(save_of(seed, moves))
  for generation, robot in robots {
    expect measure(tab, ".group > :nth-child({generation + 3})")
      == parts.per_part(kind => F64(robot.shape.at(kind)))
  }
}
