import test_tabs { wait }
import ./visit { go_on, open_game, saved_text }

with test_tabs

test "a double click on Build builds one child, and doesn't skip the garden" {
  tab = open_game()
  tab.double_click("Build Parsnip")
  wait(1s)
  expect tab.is_visible("Meet Parsnip")
  tab.reload()
  expect tab.is_visible("Meet Parsnip")
}

test "Undo takes back a child, and returns its spare and its plan" {
  tab = open_game()
  tab.click("Eye by the factory")
  go_on(tab)
  go_on(tab)
  tab.click("Legs by Mabel")
  tab.click("Undo")
  expect tab.is_visible("Meet Parsnip")
  tab.click("Undo")
  expect tab.is_checked("Eye by the factory") and tab.is_checked("Legs by Mabel")
  tab.click("Eye by Mabel")
  expect tab.is_visible("5 spares left") and tab.is_disabled("Undo")
}

test "Undo steps back through each screen of a game, from its ending to an elder's help" {
  tab = open_game(3)
  tab.click("Rest Parsnip")
  var screens = List<Text>()
  while not tab.is_visible("The garden has gone to seed") {
    screens.push(tab.screen())
    if screens.size == 4 { tab.click("Pick the tomato: ask Parsnip") } else { go_on(tab) }
  }

  expect screens.size == 9
  for before in screens.reversed() {
    tab.press("u")
    expect tab.screen() == before
  }
}

test "starting over asks first" {
  tab = open_game(3)
  tab.click("New family")
  tab.press("escape")
  expect tab.is_visible("Generation 4 of 50")
  tab.click("Legs by Mabel")
  tab.click("New family")
  tab.click("Start over")
  expect tab.is_visible("Generation 1 of 50") and tab.is_checked("Legs by Mabel")
}

test "the question before a new family says what will be lost, and Cancel loses nothing" {
  tab = open_game()
  go_on(tab)
  (before, save) = (tab.screen(), saved_text(tab))
  tab.click("New family")
  expect tab.is_visible("Start a new family?")
  expect tab.is_visible("This family and its album will be gone for good.")
  tab.click("Cancel")
  expect tab.is_visible("Meet Parsnip") and tab.screen() == before
  expect saved_text(tab) == save
}
