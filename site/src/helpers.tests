import test_tabs { BrowserTab, css }
import ./visit { go_on, open_game, open_garden_for_parsnip }

with test_tabs

fn blooms(tab: BrowserTab) -> Text? { tab.attribute(css(".blooms"), "aria-label") }

test "an elder who's asked does the chore, and is worn by it" {
  tab = open_garden_for_parsnip(in_fifth: "Rest Dot")
  expect tab.texts(css(".chore-near .offer"))
    == ["Too worn", "Ask", "Too worn", "Resting", "Too worn"]
  expect tab.texts(css(".tally")) == ["2 blooms will wilt for want of care."]
  tab.click("Pick the tomato: ask Parsnip")
  expect tab.texts(css(".scene-near .verdict")) == ["Done by Parsnip"]
  expect tab.attribute(css(".scene-near .arm"), "transform") == "translate(0 -457)"
  expect tab.texts(css(".settled")) == ["Done by Thistle", "Done by Parsnip"]
  expect tab.attribute(css(`[data-generation="1"] .wear`), "aria-label") == "Wear 3 of 8"
  expect tab.texts(css(".tally")) == ["1 bloom will wilt for want of care."]
  expect blooms(tab) == "6 of 6 blooms" and tab.count(css(".bloom.changing")) == 1
  go_on(tab)
  expect blooms(tab) == "5 of 6 blooms" and tab.count(css(".bloom.open")) == 5
  expect tab.texts(css(".generation span")) == ["Generation 6 of 50"]
  tab.click("Register")
  expect tab.texts(css("tbody td:last-child")) == ["1", "3", "3", "3", "4", "0"]
}

test "a sound child wins back one bloom" {
  tab = open_garden_for_parsnip(in_fifth: "Rest Dot")
  go_on(tab)
  tab.click("Legs by the factory")
  tab.click("Work arm by the factory")
  go_on(tab)
  expect tab.texts(css(".tally")) == ["All done without help, so a new bloom opens."]
  go_on(tab)
  expect blooms(tab) == "5 of 6 blooms"
}

test "an elder who can't reach says so, and can't be asked" {
  tab = open_game(5)
  go_on(tab)
  expect tab.texts(css(".chore-near .offer"))[3..] == ["3 mm too close", "45 mm too close"]
  expect tab.count(css("button.offer")) == 0
}
