import test_tabs { css }
import ./visit { open_game, open_won_workshop }

with test_tabs

test "the advice starts with the story, and then announces each chapter ahead of time" {
  expect open_game().texts(css(".advice b")) == ["Mabel is wearing out"]
  expect open_game(5, :breeder).texts(css(".advice b")) == ["The Kitchen Beds"]
  expect open_game(6, :breeder).texts(css(".advice b")) == ["Coming soon: The Orchard"]
  expect open_game(49, :breeder).texts(css(".advice b")) == ["The Night Garden"]
}

test "the tip that announces a chapter says what to breed for" {
  expect open_won_workshop(17).texts(css(".advice > *")) == [
    "Coming soon: The Lily Pond",
    "The work drifts out over the water, so breed for a long arm.",
  ]
}

test "the help says how a game is won and how it's lost" {
  tab = open_game()
  tab.click("How to play")
  expect tab.has_text(css(".help"), "Last for fifty generations, and you've won.")
  expect tab.has_text(css(".help"), "If the last bloom wilts, even in the fiftieth garden")
}

test "the help explains Retiring and Building" {
  tab = open_game(4)
  expect tab.texts(css(".note")) == ["Retiring", "Building"]
  tab.click("How to play")
  expect tab.has_text(css(".help"), "Retiring is in the last generation that it can work for")
  expect tab.has_text(css(".help"), "Building has a part in your plan, so give its parts to others")
}

test "an early tip and the help say what a name tag's color means" {
  tab = open_game(4)
  expect tab.has_text(css(".advice"), "A name tag has the color of the parts that its robot makes")
  tab.click("How to play")
  expect tab.has_text(css(".help"), "paints the parts that it makes in its own color")
  expect tab.has_text(css(".help"), "a tag often matches the next robot's body")
}

test "generation 3's tip and the help explain the look ahead and the scores" {
  tab = open_game(2)
  expect tab.has_text(css(".advice"), "The look ahead scores the chores that four generations")
  expect tab.has_text(css(".advice"), "Each choice shows the score it would give.")
  tab.click("How to play")
  expect tab.has_text(css(".help"), "each parent builds every part, nobody rests")
  expect tab.has_text(css(".help"), "the score that your plan would have with that one change")
}

test "the help says where to find a link, and what it gives a friend" {
  tab = open_game()
  tab.click("How to play")
  expect tab.has_text(css(".help"), "Press Copy link in the album or at the end of a game")
  expect tab.has_text(css(".help"), "from generation 1 with the same founder, names and chores")
}
