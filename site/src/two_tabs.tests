// Two tabs share one save, and neither may overwrite what the other has played.
import test_tabs { css, open_tab, wait }
import ./saving { save_with_legs_by }
import ./visit { go_on, open_game, save_after, saved_text }

with test_tabs

test "a second tab follows the first, and drops a plan or a record that no longer fits" {
  first = open_game(3)
  second = open_tab("/")
  second.click("Legs by Dot")
  second.click("Eye by Mabel")
  second.click("Dot's record")
  expect second.count(css("dialog[open]")) == 1
  first.click("Undo")
  first.click("Undo")
  expect second.is_visible("Planning Dot") and second.count(css("dialog[open]")) == 0
  expect second.is_checked("Eye by Fennel")
  go_on(first)
  expect second.is_visible("Meet Dot") and second.count(css("dialog[open]")) == 0
}

test "when two tabs build at once, the first child stands and the save still loads" {
  tab = open_game()
  tab.click("Legs by the factory")
  tab.store(:local, "family", save_with_legs_by("0"), is_heard: false)
  expect tab.is_visible("Planning Parsnip")
  go_on(tab)
  expect tab.is_visible("Meet Parsnip") and tab.is_visible("1 spare left")
  tab.reload()
  expect tab.is_visible("Meet Parsnip") and tab.is_visible("1 spare left")
}

test "New family, in a tab that has missed a whole game, doesn't erase that game" {
  tab = open_game()
  won = save_after(50, :breeder)
  tab.store(:local, "family", won, is_heard: false)
  tab.click("New family")
  expect saved_text(tab) == won
  expect tab.is_visible("Fifty generations, and still useful")
}

// Every kind of change to the save, as the generations to play first and then the clicks that make
// it.
const changes: List<(Int, List<Text>)> = [
  (0, ["Build Parsnip"]),
  (0, ["Build Parsnip", "Next generation"]),
  (
    3,
    [
      "Rest Parsnip",
      "Build Teasel",
      "Next generation",
      "Build Thistle",
      "Pick the tomato: ask Parsnip",
    ],
  ),
  (3, ["Undo"]),
  (3, ["New family", "Start over"]),
  (7, ["Try again from generation 1", "Go back"]),
]

test "a click changes no game but the one that its tab was showing" {
  set_time_limit(120s)
  (generations, clicks) = changes[each(0..changes.size)]
  tab = open_game(generations)
  for target in clicks[..clicks.size - 1] {
    tab.click(target)
    wait(1s)
  }

  // Another tab makes the same moves with family 5, whose rules would allow the last click too.
  shown = saved_text(tab) else panic("the game wasn't saved")
  other = shown.replace(`"seed":0`, `"seed":5`)
  tab.store(:local, "family", other, is_heard: false)
  tab.click(clicks[clicks.size - 1])
  expect other != shown and saved_text(tab) == other

  // The tab catches up.
  after = tab.screen()
  tab.reload()
  expect tab.screen() == after
}

test "a yes is about the game that was showing when the question was asked" {
  tab = open_game(3)
  tab.click("New family")
  other = save_after(9, :breeder, seed: 5)
  tab.store(:local, "family", other)
  tab.click("Start over")
  expect saved_text(tab) == other and tab.is_visible("Generation 10 of 50")
}
