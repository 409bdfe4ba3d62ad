import test_tabs { BrowserTab, css, open_tab, role, wait }
import ./visit { expect_words_to_fit, game_after, go_on, open_game, save_after, windows }

with test_tabs

// Fennel's work arm is by Mabel, its eye is a spare, and the rest is by Parsnip.
fn fennels_record() -> BrowserTab {
  tab = open_game(1)
  tab.click("Work arm by Mabel")
  tab.click("Eye by the factory")
  go_on(tab)
  tab.click("Trace its errors")
  tab
}

fn choose_part(tab: BrowserTab, label: Str) { tab.click(css(".part-tab small", text: label)) }

test "each part shows its one maker, and the line that it came down" {
  tab = fennels_record()
  expect tab.texts(css(".part-tab b")) == ["−5%", "−7%", "+6%", "0°", "+6%"]
  expect tab.texts(css(".maker")) == ["Made by Parsnip, whose wear was 3"]
  expect tab.texts(css(".descent li")) == ["Factory", "Mabel +2", "Parsnip −1", "Fennel −5"]
  expect tab.has_text(css(".bend"), "bent it by 2°")
  choose_part(tab, "Work arm")
  expect tab.texts(css(".maker")) == ["Made by Mabel, whose wear was 7"]
  expect tab.texts(css(".descent li")) == ["Factory", "Mabel −3", "Fennel −7"]
  choose_part(tab, "Eye")
  expect tab.texts(css(".maker")) == ["Made by Factory"]
    and tab.is_visible("There's no error to trace.")
}

test "an error can be followed, a branch at a time, back to the factory" {
  tab = fennels_record()
  tab.click(css("[role=treeitem]", showing: "−3 judged by Parsnip's eye"))
  tab.click(css("[role=treeitem]", showing: "+1 measured with Mabel's ruler arm"))
  expect tab.texts(role(:treeitem)) == [
    "−1 copied from Parsnip's legs (−1%)",
    "+2 measured with Parsnip's ruler arm (+4%)",
    "−3 judged by Parsnip's eye (−7°)",
    "−4 copied from Mabel's eye (−4°)",
    "+1 measured with Mabel's ruler arm (+3%)",
    "+3 as it came from the factory",
    "−2 judged by Mabel's eye (−4°)",
    "−2 from Mabel's worn joints",
    "−3 from Parsnip's worn joints",
  ]
}

// In this line each robot is built by its parent: Teasel, Thistle, Crank and then Bramble.
test "a late robot's trail leads to the right part of each older maker, and shows a trim" {
  tab = open_game(6)
  go_on(tab)
  tab.click("Trace its errors")
  tab.click(css("[role=treeitem]", showing: "measured with Crank's ruler arm"))
  tab.click(css("[role=treeitem]", showing: "judged by Thistle's eye"))
  expect tab.texts(role(:treeitem)) == [
    "−15 copied from Crank's legs (−15%)",
    "+35 measured with Crank's ruler arm (+70%)",
    "+39 copied from Thistle's ruler arm (+39%)",
    "+19 measured with Thistle's ruler arm (+39%)",
    "+13 judged by Thistle's eye (−26°)",
    "−22 copied from Teasel's eye (−22°)",
    "+10 measured with Teasel's ruler arm (+21%)",
    "−11 judged by Teasel's eye (−22°)",
    "−3 from Teasel's worn joints",
    "−1 from Thistle's worn joints",
    "−10 judged by Crank's eye (−21°)",
  ]
  choose_part(tab, "Ruler arm")
  expect tab.texts(role(:treeitem)).last() == "−35 trimmed to fit the workbench"
}

test "in a family with many makers, each record agrees with the family's" {
  set_time_limit(120s)
  (tab, game) = (open_game(24, :breeder), game_after(24, :breeder))
  (names, family) = (words.names(game.seed), game.shop.family)
  tab.click("{names[24]}'s record")
  for robot in game.bench().reversed() {
    for kind in Kind.all {
      choose_part(tab, kind.label)
      :built(by, wear) = game.robot(robot).origins.at(kind) else panic("these have no spares")
      expect tab.texts(css(".maker")) == ["Made by {names[by]}, whose wear was {wear}"]

      line = tracing.descent(family, robot, kind).reversed()
      expect tab.texts(css(".descent li"))[1..]
        == line.map(owner => "{names[owner]} {signed(game.robot(owner).shape.at(kind))}")

      shares = tracing.shares(family, robot, kind)
      sources = tab.texts(role(:treeitem))
      expect sources.map(source => "{source.cut(' ').0}") == shares.map(it => signed(it.amount))
      expect sources.all(source => source.contains("{names[by]}'s"))
    }

    tab.click("Older")
  }
}

test "Older and Younger stop at the ends of the family, and Escape closes the record" {
  tab = fennels_record()
  expect tab.is_disabled("Younger")
  tab.click("Older")
  tab.click("Older")
  expect tab.is_visible("The founder") and tab.is_disabled("Older")
  tab.press("escape")
  expect not tab.is_visible("The founder")
  tab.click("Parsnip's record")
  expect tab.texts(css(".sitter small")) == ["Generation 1"]
}

test "on a phone, the open branches of a trail can be read" {
  tab = open_game(6)
  tab.resize(360, 740)
  go_on(tab)
  tab.click("Trace its errors")
  tab.click(css("[role=treeitem]", showing: "measured with Crank's ruler arm"))
  tab.click(css("[role=treeitem]", showing: "judged by Thistle's eye"))
  expect not tab.overflows_horizontally(css(".trail span"))
}

// Every body in this family is made by its owner's parent, so no trail is longer.
test "a trail of fifty generations can be read all the way back, in any size of window" {
  set_time_limit(240s)
  (width, height) = windows[each(0..windows.size)]
  tab = open_game(49, :breeder)
  tab.resize(width, height)
  go_on(tab)
  tab.click("Trace its errors")
  choose_part(tab, "Body")
  tab.focus(css(".trail"))
  for depth in 1..=50 {
    // The first press opens a branch, and the second goes into it.
    tab.press("right")
    tab.press("right")
    if depth % 5 == 0 { expect_words_to_fit(tab) }
  }

  end = "[role=treeitem][aria-level='51']"
  expect tab.texts(css(end)) == ["+3 as it came from the factory"]
  (words, box) = (tab.bounding_box(css("{end} .tree-label")), tab.bounding_box(css(".trail")))
  expect box.x <= words.x and words.x + words.width <= box.x + box.width
  expect box.y <= words.y and words.y + words.height <= box.y + box.height
}

test "a foretold error is traced through foretold and real ancestors alike" {
  tab = open_game(3)
  tab.click("Eye by the factory")
  tab.click("Thistle's record")
  expect tab.texts(css(".sitter p")) == ["Not built yet"]
  choose_part(tab, "Work arm")
  expect tab.texts(css("[aria-selected=true] .part-tab b")) == ["+22%"]
  expect tab.texts(css(".maker")) == ["Made by Teasel, whose wear would be 3"]
  expect tab.texts(css(".descent li"))
    == ["Factory", "Mabel −3", "Parsnip −2", "Fennel 0", "Dot +5", "Teasel +15", "Thistle +22"]
  tab.click(css("[role=treeitem]", showing: "+15 copied"))
  expect tab.texts(role(:treeitem)) == [
    "+15 copied from Teasel's work arm (+15%)",
    "+5 copied from Dot's work arm (+5%)",
    "+5 measured with Dot's ruler arm (+11%)",
    "+8 judged by Dot's eye (−16°)",
    "−3 from Dot's worn joints",
    "+10 measured with Teasel's ruler arm (+21%)",
    "−3 from Teasel's worn joints",
  ]
  tab.click("Close")
  expect tab.is_checked("Eye by the factory")
}

test "Older leads from foretold robots to real ones, and Younger never leads back" {
  tab = open_game(3)
  tab.click("Crank's record")
  tab.click("Younger")
  expect tab.texts(css(".sitter h2")) == ["Bramble"] and tab.is_disabled("Younger")
  for _ in 0..3 { tab.click("Older") }
  expect tab.texts(css(".sitter h2, .unbuilt")) == ["Teasel", "Not built yet"]
  tab.click("Older")
  expect tab.texts(css(".sitter h2, .unbuilt")) == ["Dot"] and tab.is_disabled("Younger")
  tab.click("Close")

  // In the garden, the look ahead's first robot is a real one.
  go_on(tab)
  tab.click("Teasel's record")
  expect tab.texts(css(".sitter h2, .unbuilt")) == ["Teasel"] and tab.is_disabled("Younger")
}

test "a foretold robot's record closes when another tab changes the game, and stays closed" {
  set_time_limit(120s)
  (name, moves, clicks) = each(
    ("Teasel", 0, "Build Teasel"),
    ("Bramble", 0, "Build Teasel"),
    ("Teasel", 0, "Undo"),
    ("Thistle", 1, "Next generation"),
    ("Crank", 3, "Pick the tomato: ask Parsnip"),
    ("Bramble", 0, "New family, Start over"),
  )
  tab = open_game(3)
  tab.click("Rest Parsnip")
  for _ in 0..moves { go_on(tab) }
  other = open_tab("/")
  tab.click("{name}'s record")
  expect tab.count(css("dialog[open] .unbuilt")) == 1
  for target in clicks.split_text(", ") { other.click(target) }
  expect tab.count(css("dialog[open]")) == 0
  wait(1s)
  go_on(other)
  expect tab.count(css("dialog[open]")) == 0
}

test "it closes if the line wilts in another tab, while a real robot's record stays open" {
  tabs = [open_game(5), open_tab("/"), open_tab("/")]
  for tab in tabs[1..] { tab.click("Crank's record") }
  tabs[2].click("Older")
  tabs[0].store(:local, "family", save_after(7, :careless))
  expect tabs[1].count(css("dialog[open]")) == 0
  expect tabs[2].texts(css(".sitter h2")) == ["Thistle"]
}
