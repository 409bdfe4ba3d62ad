// A new player's first generations with family 271828, from one screen to the next.
import test_tabs { BrowserTab, css, open_tab, wait }
import ./visit { go_on }

with test_tabs

const blooms_kept = "All done. The garden keeps its blooms."

fn board_heading(tab: BrowserTab) -> List<Text> { tab.texts(css(".bench .board-label > *")) }

test "the example in README.md plays as it's written" {
  tab = open_tab("/?family=271828")
  expect tab.is_visible("Planning Ratchet") and tab.is_checked("Legs by Mabel")
  expect tab.texts(css(".part-legs .error")) == ["−4%", "0%"]
  expect tab.texts(css(".part-legs dl div > *"))
    == ["copied", "−2", "ruler", "+1", "eye", "−1", "wear", "−2"]

  expect tab.texts(css(".part-eye .error")) == ["−4°", "0°"]
  tab.click("Eye by the factory")
  expect tab.is_visible("4 spares left")

  expect tab.texts(css(".verdict")) == List.filled(3, "Within reach")
  tab.click("Build Ratchet")
  wait(1s)
  expect tab.is_visible("Ratchet needed no help.")

  tab.click("Next generation")
  expect tab.is_visible("Planning Pip")
  expect tab.is_enabled("Legs by Mabel") and tab.is_enabled("Legs by Ratchet")
}

test "the first child needs no help, and the next tip is about makers" {
  tab = open_tab("/?family=271828")
  tab.click("Build Ratchet")
  wait(1s)
  expect board_heading(tab) == ["The family looks on", "Ratchet needed no help."]
  expect tab.count(css(".bloom.open")) == 6 and tab.texts(css(".tally")) == [blooms_kept]
  tab.click("Next generation")
  expect tab.texts(css(".advice b")) == ["Choose the makers"]
  expect tab.has_text(css(".advice"), "Try resting Mabel now")
}

// The family is left alone, except that Ratchet rests in generation 3.
fn fourth_workshop() -> BrowserTab {
  tab = open_tab("/?family=271828")
  for _ in 0..4 { go_on(tab) }
  tab.click("Rest Ratchet")
  for _ in 0..2 { go_on(tab) }
  tab
}

test "an elder who has rested is fresh, and later saves a bloom" {
  tab = fourth_workshop()
  expect tab.texts(css(".bench .name-tag")) == ["Mabel", "Ratchet", "Pip", "Bolt", "Factory"]
  expect tab.texts(css(".rest, .note")) == ["Rest", "Fresh", "Rest", "Building"]
  expect tab.texts(css(".advice b")) == ["Stay inside the ring"]
  for target in ["Build Bean", "Next generation", "Build Teasel"] {
    tab.click(target)
    wait(1s)
  }

  expect board_heading(tab) == ["Can an elder help?", "Taking over a chore adds 3 to its wear."]
  expect tab.texts(css(".tally")) == ["1 bloom will wilt for want of care."]
  tab.click("Pick the tomato: ask Ratchet")
  expect tab.texts(css(".tally")) == [blooms_kept] and tab.is_focused(css(".tally"))
}

test "the register counts that chore, sorts by chores both ways, and leads to the elder's record" {
  tab = fourth_workshop()
  for _ in 0..3 { go_on(tab) }
  tab.click("Pick the tomato: ask Ratchet")
  tab.click("Register")
  tab.click(css("th button", text: "Chores done"))
  expect tab.texts(css("tbody button")) == ["Mabel", "Teasel", "Pip", "Bolt", "Bean", "Ratchet"]
  expect tab.texts(css("tbody td:last-child")) == ["0", "2", "3", "3", "3", "4"]
  tab.click(css("th button", text: "Chores done"))
  expect tab.texts(css("tbody button")) == ["Ratchet", "Pip", "Bolt", "Bean", "Teasel", "Mabel"]
  tab.click(css("tbody button", text: "Ratchet"))
  expect tab.texts(css("[aria-selected=true] .part-tab > *")) == ["Legs", "−4%"]
  expect tab.texts(css(".maker")) == ["Made by Mabel, whose wear was 2"]
}
