import test_tabs { css }
import ./visit { go_on, open_game }

with test_tabs

test "the register lists each part's error and maker, youngest first, and sorts by a part" {
  tab = open_game(1)
  tab.click("Work arm by Mabel")
  tab.click("Eye by the factory")
  go_on(tab)
  tab.click("Register")
  expect tab.texts(css("tbody button")) == ["Fennel", "Parsnip", "Mabel"]
  expect tab.texts(css(".part"))[..5]
    == ["−5% by Parsnip", "−7% by Mabel", "+6% by Parsnip", "0° by Factory", "+6% by Parsnip"]
  expect tab.texts(css("tbody td:last-child")) == ["3", "3", "0"]
  tab.click(css("th button", text: "Eye"))
  expect tab.texts(css("tbody button")) == ["Parsnip", "Mabel", "Fennel"]
}
