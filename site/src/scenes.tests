import test_tabs { css }
import ./visit { go_on, open_game }

with test_tabs

test "the scenes follow the plan, and the child then does just what they promised" {
  tab = open_game(4)
  expect tab.texts(css(".verdict")) == ["Within reach", "20 mm too close", "28 mm too close"]
  tab.click("Work arm by the factory")
  expect tab.texts(css(".verdict")) == ["Within reach", "Within reach", "Within reach"]
  tab.click("Work arm by Teasel")
  go_on(tab)
  expect tab.texts(css(".verdict"))
    == ["Done by Thistle", "Thistle declines: 20 mm too close", "Thistle declines: 28 mm too close"]
  expect tab.count(css(".sparkles")) == 1
}

// This child has legs of −20% and an arm of +33%, so its shoulder is 400 mm up and its arm is 532.
test "the ring and the work are drawn where the rules have them" {
  tab = open_game(4)
  expect tab.attribute(css(".scene-low .ring"), "transform") == "translate(0 -400)"
  expect tab.attribute(css(".scene-low .arm"), "transform") == "translate(0 -400)"
  expect tab.attribute(css(".scene-low .band"), "r") == "425.5"
  expect tab.attribute(css(".scene-low .band"), "stroke-width") == "213"
  expect tab.attribute(css(".scene-low .upper-arm > g"), "transform") == "translate(266 0)"
  expect tab.attribute(css(".scene-low .work"), "transform") == "translate(217 -205)"

  // The strawberry is 41.9° below the shoulder, and the arm is folded as far as it goes.
  expect (tab.attribute(css(".scene-low .upper-arm"), "transform") else "").starts_with(
    "rotate(-11.2"
  )
  expect (tab.attribute(css(".scene-low .forearm"), "transform") else "").starts_with(
    "rotate(106.3"
  )
}

test "each chapter has its own chores" {
  expect open_game(10, :breeder).texts(css("figcaption b"))
    == ["Pick the apple", "Prune the rose", "Polish the mushroom"]
}
