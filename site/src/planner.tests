import test_tabs { BrowserTab, css, wait }
import ./visit { game_after, go_on, open_game, open_save, save_after, windows }

with test_tabs

test "each maker's part is shown with its error, and the chosen one's causes" {
  tab = open_game()
  expect tab.texts(css(".choice .error"))
    == ["−1%", "0%", "−2%", "0%", "+4%", "0%", "−7°", "0°", "+4%", "0%"]
  expect tab.texts(css(".part-legs dd")) == ["+2", "+1", "−2", "−2"]
  expect tab.texts(css(".part-arm dd")) == ["−3", "+1", "+2", "−2"]
  expect tab.texts(css(".faults span")) == ["+3%", "−4°"]
  expect tab.texts(css(".touch b")) == ["−1", "+5"]
}

test "on a full bench, each maker's faults, result and causes are its own" {
  (tab, game) = (open_game(24, :breeder), game_after(24, :breeder))
  names = words.names(game.seed)
  var elders_tried = 0
  for robot in game.bench() {
    (shape, wear) = (game.robot(robot).shape, game.shop.wear[robot])
    expect tab.texts(css("[data-generation='{robot}'] .faults span"))
      == [measurement(:ruler, shape.ruler), measurement(:eye, shape.eye)]

    for kind in Kind.all {
      choice = "{kind.label} by {names[robot]}"
      from_eye = if kind is :legs | :eye { shape.eye / 2 } else { -(shape.eye / 2) }
      var causes: List<Int> = [shape.at(kind), shape.ruler / 2, from_eye, -wear]
      trim = causes.sum().clamp(-80, 80) - causes.sum()
      if trim != 0 { causes.push(trim) }
      expect tab.texts(css(".choice:has([aria-label='{choice}']) .error"))
        == [measurement(kind, causes.sum())]
      if tab.is_disabled(choice) { continue }

      tab.click(choice)
      expect tab.texts(css(".part-{kind.name} dd")) == causes.map(signed)
      tab.click("{kind.label} by {names[24]}")
      if robot < 24 { elders_tried += 1 }
    }
  }

  expect elders_tried >= 10
}

test "the garden's wishes are those of this generation, and of five generations on" {
  tab = open_game(14, :breeder)
  expect tab.texts(css(".part-legs .board-label small")) == ["The garden suits +18%"]
  expect tab.texts(css(".part-arm .board-label small")) == ["The garden suits +2%"]
  expect tab.texts(css(".outlook"))
    == ["By generation 20 the garden will suit legs of +32% and a work arm of +4%."]
}

test "a spare leaves the crate when it's chosen, and goes back if the choice is changed" {
  tab = open_game()
  tab.click("Eye by the factory")
  expect tab.is_visible("4 spares left") and tab.is_visible("A spare has no error.")
  expect tab.attribute(css(".wear"), "aria-label") == "Wear 2 of 8, going to 6"
  tab.click("Eye by Mabel")
  expect tab.is_visible("5 spares left") and not tab.is_visible("A spare has no error.")
}

test "no spare can be chosen once they're all used" {
  tab = open_game()
  for kind in Kind.all { tab.click("{kind.label} by the factory") }
  go_on(tab)
  go_on(tab)
  expect tab.is_visible("0 spares left") and tab.is_disabled("Legs by the factory")
}

test "a worn robot can't be given more than it can stand" {
  tab = open_game(1)
  expect not tab.is_disabled("Legs by Mabel")
  tab.click("Eye by Mabel")
  expect tab.is_disabled("Legs by Mabel") and tab.is_checked("Eye by Mabel")
  expect tab.count(css("button.rest")) == 0
}

// The reason that's written under each maker, from the oldest robot to the factory.
pub fn reasons(tab: BrowserTab) -> List<Text> {
  List.filled_by(tab.count(css(".ancestor")), at => {
    tab.texts(css(".ancestor:nth-child({at + 2}) .reason")).join("")
  })
}

// A test scrolls each target to the same place, so without a pause this would be a double tap.
fn tap(tab: BrowserTab, target: Str) {
  tab.tap(target)
  wait(1s)
}

pub const too_worn = "Too worn for another part"

test "the board says why a maker's choices are disabled, and follows the plan" {
  set_time_limit(120s)
  (width, height) = windows[each(0..windows.size)]
  tab = open_game(3)
  tab.resize(width, height)
  expect tab.texts(css(".bench .name-tag")) == ["Mabel", "Parsnip", "Fennel", "Dot", "Factory"]
  expect reasons(tab) == ["", too_worn, too_worn, "", ""]
  figures = tab.texts(css(".choice .error"))

  tap(tab, "Rest Mabel")
  expect reasons(tab) == ["Resting", too_worn, too_worn, "", ""]
  tap(tab, "Wake Mabel")
  tap(tab, "Legs by Mabel")
  expect reasons(tab) == [too_worn, too_worn, too_worn, "", ""]
  expect tab.is_checked("Legs by Mabel") and tab.is_enabled("Legs by Mabel")
  expect tab.texts(css(".choice .error")) == figures
  expect not tab.overflows_horizontally(css("html, .reason"))
  boxes = tab.bounding_boxes(css(".reason, .choice, .rest, .note"))
  for reason in tab.bounding_boxes(css(".reason")) {
    expect boxes.all(box => box == reason or not box.overlaps(reason))
  }

  tap(tab, "Legs by Dot")
  expect reasons(tab) == ["", too_worn, too_worn, "", ""]

  // A worn robot that's resting has no wear in its way.
  tap(tab, "Rest Parsnip")
  expect reasons(tab) == ["", "Resting", too_worn, "", ""]
}

test "the board says that no spares are left, but only once a choice needs one" {
  tab = open_game()
  for kind in Kind.all { tab.click("{kind.label} by the factory") }
  expect reasons(tab) == ["", ""]
  go_on(tab)
  go_on(tab)
  expect reasons(tab) == ["", "", "No spares left"]
  expect tab.attribute("Legs by the factory", "aria-description") == "0%. No spares left"
}

test "choosing the last spare gives a reason for the other parts" {
  tab = open_game()
  for kind in Kind.all[1..] { tab.click("{kind.label} by the factory") }
  go_on(tab)
  go_on(tab)
  expect reasons(tab) == ["", "", ""]
  tab.click("Body by the factory")
  expect reasons(tab) == ["", "", "No spares left"]
}

test "a rested robot builds nothing now, and builds better afterward" {
  tab = open_game(1)
  expect tab.texts(css(".part-legs .error")).first() == "−6%"
  tab.click("Rest Mabel")
  expect tab.is_disabled("Legs by Mabel")
  go_on(tab)
  go_on(tab)
  expect tab.texts(css(".part-legs .error")).first() == "+1%"
  expect tab.is_checked("Legs by Fennel")
}

test "only one robot rests at a time, and a second press wakes it" {
  tab = open_game(2)
  tab.click("Rest Mabel")
  tab.click("Rest Parsnip")
  expect tab.texts(css("button.rest")) == ["Rest", "Wake"]
  expect reasons(tab) == ["", "Resting", "", ""]
  tab.click("Wake Parsnip")
  expect tab.texts(css("button.rest")) == ["Rest", "Rest"]
}

test "the dots count the chores that each limb would reach" {
  tab = open_game(4)
  expect tab.count(css(".part-arm .choice:has(:checked) .reached")) == 1
  tab.click("Work arm by the factory")
  expect tab.count(css(".part-arm .choice:has(:checked) .reached")) == 3
}

// Each maker's dots for a part in generation 5, which stand for the high, near and low chores.
fn dots(tab: BrowserTab, kind: Kind) -> List<Text> {
  ["Mabel", "Parsnip", "Fennel", "Dot", "Teasel", "the factory"].map(maker => {
    choice = ".choice:has([aria-label='{kind.label} by {maker}'])"
    expect tab.count(css("{choice} .dots i")) == 3
    [1, 2, 3]
      .map(nth => if tab.count(css("{choice} .reached:nth-child({nth})")) == 1 { "●" } else { "○" })
      .join("")
  })
}

// The work is at (236, 703), (271, 527) and (217, 205). The dots were worked out from those points
// and the errors below, without the game's code.
test "each maker's dots show what its limb would reach, along with the other limb that's chosen" {
  tab = open_game(4)
  expect tab.texts(css(".part-legs .error")) == ["−6%", "−10%", "−15%", "−21%", "−20%", "0%"]
  expect tab.texts(css(".part-arm .error")) == ["−7%", "−5%", "0%", "+10%", "+33%", "0%"]
  expect dots(tab, :legs) == ["●○●", "●○○", "●○○", "●○○", "●○○", "●○●"]
  expect dots(tab, :arm) == ["○●●", "○●●", "●●●", "●●●", "●○○", "●●●"]
  expect tab.attribute("Legs by Mabel", "aria-description")
    == "−6%. Scores 2 of 12. Reaches 2 of the 3 chores"
  tab.click("Work arm by Mabel")
  expect dots(tab, :legs) == ["●●●", "●●●", "○●●", "○●●", "○●●", "●●●"]
  tab.click("Legs by the factory")
  expect dots(tab, :arm) == ["●●●", "●●●", "●●●", "●●●", "●○●", "●●●"]
}

// A choice's stars, its tooltip and its spoken description.
fn remarks(tab: BrowserTab, label: Str) -> (Int, Text?, Text?) {
  choice = ".choice:has([aria-label='{label}'])"
  (
    tab.count(css("{choice} .sparkle")),
    tab.attribute(css(choice), "data-tip"),
    tab.attribute(label, "aria-description"),
  )
}

test "a starred choice says that its errors cancel" {
  expect remarks(open_game(1), "Work arm by Parsnip")
    == (1, "Its errors cancel!", "0%. Scores 10 of 12. Its errors cancel!")
}

test "a starred choice that's disabled keeps its star, and says why it's disabled" {
  tab = open_save(save_after(4, :careless, seed: 271828))
  expect tab.is_disabled("Ruler arm by Pip")
  expect remarks(tab, "Ruler arm by Pip") == (1, too_worn, "0%. {too_worn}")
  tab.click("Rest Pip")
  expect remarks(tab, "Ruler arm by Pip") == (1, "Resting", "0%. Resting")
}

test "a part that's too big for the workbench shows what was trimmed" {
  tab = open_game(6)
  expect tab.texts(css(".part-ruler dd")) == ["+70", "+35", "+10", "0", "−35"]
  expect tab.texts(css(".part-ruler .choice:has(:checked) .error")) == ["+80%"]
}

test "the wear meter has a notch for what's worn, what's coming and what a rest will mend" {
  tab = open_game(1)
  tab.click("Rest Mabel")
  notches = [".worn", ".coming", ".going"]
  expect notches.map(notch => tab.count(css(`[data-generation="0"] ` + notch))) == [7, 0, 7]
  expect notches.map(notch => tab.count(css(`[data-generation="1"] ` + notch))) == [3, 5, 0]
}

test "each part of the child is drawn in its maker's paint" {
  tab = open_game(1)
  tab.click("Legs by Mabel")
  tab.click("Eye by the factory")
  paints = [("legs", "0.13 35"), ("eye", "0.015 240"), ("arm", "0.13 172"), ("body", "0.13 172")]
  for (part, paint) in paints {
    expect tab.count(css(`.stand .` + part + `[style*="` + paint + `"]`))
      == tab.count(css(".stand .{part}"))
    expect tab.count(css(".stand .{part}")) > 0
  }
}

test "a maker's paint is on its name, on its choices and on just the part that it's given" {
  tab = open_game(1)
  for (robot, hue) in [(0, 35), (1, 172)] {
    expect tab.count(css("[data-generation='{robot}'] .name-tag[style*=' {hue})']")) == 1
  }

  expect tab.count(css(".choice[style*='--hue: 35;']:has([aria-label$='by Mabel'])")) == 5
  for kind in Kind.all {
    tab.click("{kind.label} by Mabel")
    painted = Kind.all.filter(part => tab.count(css(".stand .{part.name}[style*=' 35)']")) > 0)
    expect painted == [kind]
    tab.click("{kind.label} by Parsnip")
  }
}
