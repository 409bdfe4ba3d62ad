import test_tabs { BrowserTab, css }
import ./gardener { Style }
import ./visit { go_on, numbers, open_game, open_garden_for_parsnip, windows }

with test_tabs

test "the scenes follow the plan, and the child then does just what they promised" {
  tab = open_game(4)
  expect tab.texts(css(".verdict")) == ["Within reach", "20 mm too close", "28 mm too close"]
  tab.click("Work arm by the factory")
  expect tab.texts(css(".verdict")) == ["Within reach", "Within reach", "Within reach"]
  tab.click("Work arm by Teasel")
  go_on(tab)
  expect tab.texts(css(".verdict"))
    == ["Done by Thistle", "Thistle declines: 20 mm too close", "Thistle declines: 28 mm too close"]
  expect tab.count(css(".sparkles")) == 1
}

// This child has legs of −20% and an arm of +33%, so its shoulder is 400 mm up and its arm is 532.
test "the ring and the work are drawn where the rules have them" {
  tab = open_game(4)
  expect tab.attribute(css(".scene-low .ring"), "transform") == "translate(0 -400)"
  expect tab.attribute(css(".scene-low .arm"), "transform") == "translate(0 -400)"
  expect tab.attribute(css(".scene-low .band"), "r") == "425.5"
  expect tab.attribute(css(".scene-low .band"), "stroke-width") == "213"
  expect tab.attribute(css(".scene-low .upper-arm > g"), "transform") == "translate(266 0)"
  expect tab.attribute(css(".scene-low .work"), "transform") == "translate(217 -205)"

  // The strawberry is 41.9° below the shoulder, and the arm is folded as far as it goes.
  expect (tab.attribute(css(".scene-low .upper-arm"), "transform") else "").starts_with(
    "rotate(-11.2"
  )
  expect (tab.attribute(css(".scene-low .forearm"), "transform") else "").starts_with(
    "rotate(106.3"
  )
}

// Follows the drawn arm's joints to its hand, and compares where that is with the drawn work, the
// drawn ring and the caption.
fn expect_scenes_to_match_captions(tab: BrowserTab) {
  for level in Level.all {
    scene = ".scene-{level.name}"
    shoulder = numbers(tab, "{scene} .arm", "transform")
    half = numbers(tab, "{scene} .upper-arm > g", "transform")[0]
    upper = numbers(tab, "{scene} .upper-arm", "transform")[0].to_radians()
    lower = upper + numbers(tab, "{scene} .forearm", "transform")[0].to_radians()
    work = numbers(tab, "{scene} .work", "transform")
    across = shoulder[0] + half * (upper.cos() + lower.cos()) - work[0]
    down = shoulder[1] + half * (upper.sin() + lower.sin()) - work[1]

    caption = tab.texts(css("{scene} .verdict"))[0]
    gap = caption.words().list().filter_map(word => word.to_float()).first() else 0.0
    expect gap - 1.0 < across.hypot(down) < gap + 0.001
    expect tab.count(css("{scene}.missed")) == if gap > 0.0 { 1 } else { 0 }

    // The robot is drawn after the work and the loop, and so in front of them.
    expect tab.count(css("{scene} .work ~ g .forearm")) == 1
    for mark in [".loop", ".cross"] {
      expect tab.count(css("{scene} {mark}")) == if gap > 0.0 { 1 } else { 0 }
    }

    if gap > 0.0 {
      expect numbers(tab, "{scene} .loop", "transform") == work
      expect tab.count(css("{scene} .loop ~ g .forearm")) == 1
      cross = numbers(tab, "{scene} .cross", "transform")
      expect (cross[0] - work[0]).hypot(cross[1] - work[1]) < 170.0
    }

    if caption.starts_with("Done by") { continue }

    expect numbers(tab, "{scene} g:has(> .mark)", "transform") == work
    expect numbers(tab, "{scene} .ring", "transform") == shoulder
    expect [2, 3].map(nth => numbers(tab, "{scene} .edge:nth-child({nth})", "r")[0])
      == [2.0 * half, (half * 6.0 / 5.0).floor()]
  }
}

test "in every chapter, a drawn hand is on the work or misses by the gap in the caption" {
  set_time_limit(120s)
  tab = open_game(each(9, 19, 29, 39, 49), :breeder)
  expect_scenes_to_match_captions(tab)
  tab.click("Legs by the factory")
  tab.click("Work arm by the factory")
  expect_scenes_to_match_captions(tab)
  go_on(tab)
  expect_scenes_to_match_captions(tab)
}

test "a miss of a few millimeters is marked at the work, whether it's too far or too close" {
  tab = open_game(30, :breeder)
  expect tab.texts(css(".verdict")) == ["7 mm too far", "Within reach", "Within reach"]
  expect_scenes_to_match_captions(tab)

  close = open_game(3)
  close.click("Legs by Mabel")
  expect close.texts(css(".verdict")) == ["Within reach", "2 mm too close", "Within reach"]
  expect_scenes_to_match_captions(close)
}

test "hands and crosses are inside their pictures, and misses show, in any size of window" {
  set_time_limit(120s)
  (generations, style, missed) = each((30, Style.breeder, 1), (6, Style.careless, 3))
  tab = open_game(generations, style)
  for (width, height) in windows {
    tab.resize(width, height)
    expect tab.bounding_boxes(css(".cross")).count(box => box.width >= 9.0) == missed
    expect tab.bounding_boxes(css(".loop")).count(box => box.width >= 16.0) == missed
    for level in Level.all {
      scene = ".scene-{level.name}"
      picture = tab.bounding_box(css("{scene} > svg"))
      for box in tab.bounding_boxes(css("{scene} .forearm > :nth-child(4), {scene} .cross")) {
        expect picture.x <= box.x and box.x + box.width <= picture.x + picture.width
        expect picture.y <= box.y and box.y + box.height <= picture.y + picture.height
      }
    }
  }
}

test "an elder's hand is drawn on the chore that it was asked to do, and on no other" {
  tab = open_garden_for_parsnip()
  tab.click("Pick the strawberry: ask Parsnip")
  expect tab.texts(css(".verdict"))
    == ["Done by Thistle", "Thistle declines: 20 mm too close", "Done by Parsnip"]
  expect_scenes_to_match_captions(tab)
}

test "each chapter has its own chores" {
  expect open_game(10, :breeder).texts(css("figcaption b"))
    == ["Pick the apple", "Prune the rose", "Polish the mushroom"]
}
