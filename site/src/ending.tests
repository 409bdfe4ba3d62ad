import test_tabs { css, wait }
import ./visit { go_on, open_game, open_garden_for_parsnip, open_save, won_game }

with test_tabs

// The first four children do all three chores, the fifth does one, and the next two do none.
test "a neglected line is warned, ends, and can be tried again" {
  tab = open_game(6)
  go_on(tab)
  expect tab.is_visible("The last bloom will wilt, and the line will end here.")
  tab.click("Close the garden gate")
  expect tab.is_visible("The garden has gone to seed") and tab.count(css(".group .robot")) == 8
  expect tab.texts(css(".stats dd")) == ["13 of 21", "0", "1", "0 of 5"]
  tab.click("Try again from generation 1")
  tab.click("Go back")
  expect tab.is_visible("Planning Parsnip") and tab.count(css(".bloom.open")) == 6
}

test "a retry asks first, and goes back to the start of a chapter" {
  tab = open_game(50, :perfectionist)
  expect tab.is_visible("The garden has gone to seed") and tab.is_visible("Generation 20 of 50")
  tab.click("Try again from generation 11")
  expect tab.is_visible("Generations 11 to 20 will be gone from the album for good.")
  tab.press("escape")
  expect tab.is_visible("Generation 20 of 50")
  tab.click("Try again from generation 11")
  tab.click("Go back")
  expect tab.is_visible("Generation 11 of 50") and tab.is_visible("Planning Bolt")
}

test "the fiftieth generation wins the game" {
  tab = open_game(49, :breeder)
  go_on(tab)
  tab.click("Close the garden gate")
  expect tab.is_visible("Fifty generations, and still useful")
  expect tab.count(css(".group .robot")) == 51
  tab.click("Open the album")
  expect tab.count(css(".photo")) == 51
}

test "a win names the founder and the last child, counts the whole game, and has no Try again" {
  tab = open_save(won_game)
  expect tab.texts(css(".epilogue p"))
    == ["Mabel wouldn't recognize Tinker, but would be proud all the same."]
  expect tab.texts(css(".stats dt"))
    == ["Chores done unaided", "Taken over by elders", "Happy accidents", "Spares used"]
  expect tab.texts(css(".stats dd")) == ["142 of 150", "1", "3", "1 of 5"]
  expect tab.texts(css(".ending button")) == ["Open the album", "Start a new family", "Copy link"]
}

test "the fiftieth garden is won with one bloom left, and lost if the last wilts there" {
  (planned, blooms, heading) =
    each((46, 1, "Fifty generations, and still useful"), (45, 0, "The garden has gone to seed"))
  tab = open_game(planned, :breeder)
  for _ in 0..2 * (50 - planned) { go_on(tab) }
  expect tab.texts(css(".epilogue h2")) == [heading] and tab.count(css(".bloom.open")) == blooms
  expect tab.is_visible("Generation 50 of 50")
}

test "the ending counts an elder's help and a spare" {
  tab = open_garden_for_parsnip(in_fourth: "Body by the factory")
  tab.click("Pick the tomato: ask Parsnip")
  while not tab.is_visible("The garden has gone to seed") { go_on(tab) }
  expect tab.texts(css(".stats dd")) == ["13 of 21", "1", "1", "1 of 5"]
}

// In this window, Try again appears just where the gate's button was.
test "a stray second click after the last garden's gate erases nobody" {
  tab = open_game(6)
  tab.resize(375, 667)
  go_on(tab)
  tab.hover(css(".go-on"))
  for _ in 0..2 {
    tab.pointer_down()
    tab.pointer_up()
    wait(150ms)
  }

  tab.reload()
  expect tab.is_visible("Generation 7 of 50") and tab.count(css(".group .robot")) == 8
}
