import test_tabs { BrowserTab, css }
import ./game { Game }
import ./gardener
import ./parts { Kind }
import ./visit { game_after, go_on, open_game, open_save, save_of, saved_text, summary, windows }

with test_tabs

fn names(tab: BrowserTab) -> List<Text> { tab.texts(css(".prospect h3")) }

fn blooms(tab: BrowserTab) -> Text {
  tab.texts(css(".blooms-left")).map(text => "{text.cut(' ').0}").join(", ")
}

// One card's errors and then its verdicts.
fn card(tab: BrowserTab, name: Str) -> Text {
  place = ".prospect[aria-label={name}]"
  "{tab.texts(css("{place} dd")).join(" ")}: {tab.texts(css("{place} li b")).join(", ")}"
}

const all_within = "Within reach, Within reach, Within reach"

test "a new family's first four generations reach every chore" {
  tab = open_game()
  expect summary(tab) == "Left alone: 12 of 12 chores."
  expect names(tab).map(name => "{name} {card(tab, name)}") == [
    "Parsnip −1% −2% +4% −7° +4%: {all_within}",
    "Fennel −5% 0% +6% −11° +6%: {all_within}",
    "Dot −10% +5% +11% −16° +11%: {all_within}",
    "Teasel −16% +15% +21% −22° +21%: {all_within}",
  ]
  expect blooms(tab) == "6, 6, 6, 6" and tab.count(css(".miss, .troubled")) == 0
  expect tab.texts(css(".likeness small")) == List.filled(4, "Not built yet")
}

test "a loss is foretold, and leaving the family alone brings just that loss" {
  tab = open_game(3)
  expect summary(tab)
    == "Left alone: 4 of 12 chores. First miss in generation 5. The last bloom wilts in generation 7."
  expect names(tab) == ["Teasel", "Thistle", "Crank", "Bramble"] and blooms(tab) == "6, 4, 1, 0"
  expect tab.texts(css(".prospect header small")) == [4, 5, 6, 7].map(it => "Generation {it}")
  cards = names(tab).map(name => card(tab, name))
  expect cards == [
    "−16% +15% +21% −22° +21%: {all_within}",
    "−20% +33% +39% −26° +39%: Within reach, 20 mm too close, 28 mm too close",
    "−15% +64% +70% −21° +70%: 5 mm too close, 120 mm too close, 106 mm too close",
    "+10% +80% +80% +4° +80%: 113 mm too close, 151 mm too close, 82 mm too close",
  ]
  expect tab.texts(css("[aria-label=Thistle] li.miss span"))
    == ["Pick the tomato", "Pick the strawberry"]
  expect tab.count(css("li.miss")) == 8 and tab.count(css(".prospect.troubled")) == 3

  for at, left in [6, 4, 1, 0] {
    errors = tab.texts(css(".choice:has(:checked) .error")).join(" ")
    expect "{errors}: {tab.texts(css(".verdict")).join(", ")}" == cards[at]
    go_on(tab)
    go_on(tab)
    expect tab.count(css(".bloom.open")) == left
  }

  expect tab.has_text(css(".epilogue"), "The last bloom wilted in generation 7.")
  expect tab.count(css(".summary, .look-ahead")) == 0
}

test "the look ahead follows the plan" {
  tab = open_game(3)
  tab.click("Eye by the factory")
  expect summary(tab) == "Left alone: 8 of 12 chores. First miss in generation 5."
  expect blooms(tab) == "6, 5, 4, 2"
}

test "a generation that would never be born isn't shown, but is still counted" {
  tab = open_game(5)
  expect names(tab) == ["Crank", "Bramble"] and blooms(tab) == "1, 0"
  expect summary(tab)
    == "Left alone: 0 of 12 chores. First miss in generation 6. The last bloom wilts in generation 7."
  expect tab.count(css(".never-born")) == 2
}

// The breeder has just built generation 30, and has yet to ask for help.
fn dowels_garden() -> BrowserTab {
  var game = Game(0)
  var moves = gardener.play(edit game, :breeder, 29)
  moves.push(gardener.play(edit game, :breeder, 30)[0])
  open_save(save_of(0, moves))
}

test "in the garden, an elder's help changes the blooms and not the score" {
  tab = dowels_garden()
  expect names(tab) == ["Dowel", "Axle", "Shim", "Washer"] and blooms(tab) == "5, 4, 3, 4"
  expect tab.texts(css(".likeness small"))[..2] == ["Built", "Not built yet"]
  expected = "Left alone: 9 of 12 chores. First miss in generation 30."
  expect summary(tab) == expected
  tab.click("Fill the bird feeder: ask Spud")
  expect blooms(tab) == "6, 5, 4, 5" and summary(tab) == expected
  expect card(tab, "Dowel").ends_with(": 7 mm too far, Within reach, Within reach")
  tab.click("Undo")
  expect blooms(tab) == "5, 4, 3, 4"
}

test "each generation has its own chores, even in the next chapter" {
  tab = open_game(29, :breeder)
  expect tab.texts(css(".tasks span"))[..6] == [
    "Fill the bird feeder", "Comb the cattail", "Greet the frog",
    "Dust the sunflower", "Tickle the cactus", "Evict the snail",
  ]
}

test "the look ahead ends at generation 50, and says if the line lasts" {
  tab = open_game(47, :breeder)
  expect names(tab) == ["Moss", "Marrow", "Nettle"] and blooms(tab) == "5, 4, 2"
  expect summary(tab) == "Left alone: 5 of 9 chores. First miss in generation 48. The line lasts."
  expect tab.count(css(".never-born")) == 0

  last = open_game(49, :breeder)
  expect names(last) == ["Nettle"]
  expect summary(last) == "Left alone: 2 of 3 chores. First miss in generation 50. The line lasts."
  last.click("Work arm by Clank")
  expect summary(last) == "Left alone: 3 of 3 chores. The line lasts."
  go_on(last)
  go_on(last)
  expect last.is_visible("Fifty generations, and still useful")
  expect last.count(css(".summary, .look-ahead")) == 0
}

test "no words of the look ahead are cut off, and its link brings it into sight" {
  set_time_limit(120s)
  (width, height) = windows[each(0..windows.size)]
  tab = open_game(3)
  tab.resize(width, height)
  expect not tab.overflows_horizontally(css("html, .summary, .summary p, .look-ahead :not(svg *)"))
  tab.press_in("Look ahead", "enter")
  expect tab.is_focused(css(".look-ahead"))
  build = tab.bounding_box(css(".go-on"))
  for box in tab.bounding_boxes(css(".prospect")) {
    expect box.y >= 0.0 and box.y + box.height <= F64(height) and not box.overlaps(build)
  }
}

fn choice(label: Str) -> Text { ".choice:has([aria-label='{label}'])" }

// The score that a choice shows, or a dash.
fn score(tab: BrowserTab, label: Str) -> Text {
  expect tab.count(css(choice(label))) == 1
  tab.texts(css("{choice(label)} .score")).first() else "-"
}

fn scores(tab: BrowserTab, maker: Str) -> Text {
  Kind.all.map(kind => score(tab, "{kind.label} by {maker}")).join(" ")
}

test "each enabled choice has a score, apart from the body's" {
  first = open_game()
  expect scores(first, "Mabel") == "12/12 12/12 12/12 12/12 -"
  expect scores(first, "the factory") == "12/12 11/12 12/12 12/12 -"

  tab = open_game(3)
  expect scores(tab, "Mabel") == "3/12 6/12 7/12 5/12 -"
  expect scores(tab, "Dot") == "4/12 4/12 4/12 4/12 -"
  expect scores(tab, "the factory") == "4/12 7/12 7/12 8/12 -"
  expect scores(tab, "Parsnip") == "- - - - -" and scores(tab, "Fennel") == "- - - - -"
  expect tab.attribute("Eye by the factory", "aria-description") == "0°. Scores 8 of 12. "

  before = summary(tab)
  tab.click("Rest Mabel")
  expect tab.texts(css("[data-generation='0'] .rest")) == ["Wake"]
  expect scores(tab, "Mabel") == "- - - - -" and summary(tab) == before
}

test "a score allows for the choices that are already made" {
  tab = open_game(3)
  tab.click("Eye by the factory")
  expect score(tab, "Ruler arm by the factory") == "12/12"
  tab.click("Ruler arm by the factory")
  expect summary(tab) == "Left alone: 12 of 12 chores."
}

test "a score can see past the foretold loss, and is out of less near the end" {
  expect score(open_game(5), "Work arm by the factory") == "6/12"
  expect score(open_game(49, :breeder), "Work arm by Clank") == "3/3"
}

pub fn choices_after(generations: Int, style: gardener.Style) -> List<Text> {
  names = words.names(0)
  makers = game_after(generations, style).bench().map(robot => names[robot]) + ["the factory"]
  Kind.all.flat_map(kind => makers.map(maker => "{kind.label} by {maker}"))
}

test "a choice's score is the one that the summary shows once it's chosen" {
  set_time_limit(120s)
  (generations, style) =
    each((4, gardener.Style.careless), (30, gardener.Style.breeder), (47, gardener.Style.breeder))
  tab = open_game(generations, style)
  var tried = 0
  for label in choices_after(generations, style) {
    shown = score(tab, label)
    expect (shown == "-") == (tab.is_disabled(label) or label.starts_with("Body"))
    if shown == "-" { continue }

    tab.click(label)
    expect summary(tab).starts_with("Left alone: {shown.replace("/", " of ")} chores.")
    tried += 1
  }

  expect tried >= 8
}

test "the summary and the scores can be read on a small laptop and on a phone" {
  set_time_limit(120s)
  (width, height) = each((1024, 640), (360, 740))
  tab = open_game(30, :breeder)
  tab.resize(width, height)
  expect summary(tab) == "Left alone: 9 of 12 chores. First miss in generation 31."
  for (label, expected) in [("Ruler arm by Lentil", "11/12"), ("Work arm by the factory", "3/12")] {
    expect score(tab, label) == expected
    strip = tab.bounding_box(css("{choice(label)} .score"))
    expect tab.bounding_boxes(css(".error, .dots")).all(box => not box.overlaps(strip))
  }

  expect not tab.overflows_horizontally(css("html, .score, .summary p"))
}

test "looking ahead leaves no mark on the album, the register or the save" {
  tab = open_game()
  before = saved_text(tab)
  tab.click("Fennel's record")
  expect tab.texts(css(".part-tab b"))[1] == "0%"
  tab.click("Close")
  tab.click("Album")
  expect tab.texts(css(".photo b")) == ["Mabel the founder"] and tab.count(css(".chart")) == 0
  expect tab.is_visible("Only the happy accidents (0)")
  tab.click("Register")
  expect tab.texts(css("tbody button")) == ["Mabel"]
  expect saved_text(tab) == before and tab.stored_keys(:local) == ["family"]
  expect tab.is_disabled("Undo")
}

test "the keyboard reaches each foretold robot's record" {
  tab = open_game(3)
  tab.press_in("Look ahead", "enter")
  for name in ["Teasel", "Thistle", "Crank", "Bramble"] {
    tab.press("tab")
    expect tab.is_focused("{name}'s record")
    tab.press("enter")
    expect tab.texts(css(".sitter h2")) == [name]
    tab.press("escape")
  }
}
