// What the tests share: saved games, and ways to open one, move it on and read it back.
import json
import test_tabs { BrowserTab, css, open_blank_tab, wait }
import ./diary
import ./game { Game, Move }
import ./garden { Seed }
import ./gardener

// Opens family 0, whose founder has legs of +2, a work arm of −3, a ruler of +3, an eye of −4 and a
// body of +3, after some generations have been played.
pub fn open_game(generations: Int = 0, style: gardener.Style = :careless) -> BrowserTab {
  open_save(save_after(generations, style))
}

pub fn open_save(save: Str) -> BrowserTab {
  tab = open_blank_tab()
  tab.store(:local, "family", save)
  tab.visit("/")
  tab
}

// Family 0's fifth garden, where the child misses the tomato and the strawberry. Parsnip rested in
// generation 4, and so can take over either. The clicks are added to those generations' plans.
pub fn open_garden_for_parsnip(in_fourth: Str? = none, in_fifth: Str? = none) -> BrowserTab {
  tab = open_game(3)
  tab.click("Rest Parsnip")
  if in_fourth is some(target) { tab.click(target) }
  go_on(tab)
  go_on(tab)
  if in_fifth is some(target) { tab.click(target) }
  go_on(tab)
  tab
}

pub fn saved_text(tab: BrowserTab) -> Text? { tab.stored(:local, "family") }

// Family 3, as it was played and won under the first release. It has rests, a spare and an elder's
// help.
pub const won_game = won_games_bytes.utf8_lossy()
const won_games_bytes: [u8] = embed "golden/won_game.json"

pub fn open_won_workshop(generation: Int) -> BrowserTab {
  var won = diary.read(won_game) else panic("the save wasn't loaded")
  won.rewind_to(generation)
  open_save(json.encode(won))
}

// What the browser keeps of a game.
pub fn save_after(generations: Int, style: gardener.Style, seed: Seed = 0) -> Text {
  var game = Game(seed)
  save_of(seed, gardener.play(edit game, style, generations))
}

pub fn save_of(seed: Seed, moves: List<Move>) -> Text {
  "\{\"seed\":{seed},\"moves\":{json.encode(moves)}}"
}

// The game that `open_game` shows, for a test to compare the page with.
pub fn game_after(generations: Int, style: gardener.Style) -> Game {
  var game = Game(0)
  _ = gardener.play(edit game, style, generations)
  game
}

pub fn go_on(tab: BrowserTab) {
  tab.click(css(".go-on"))
  wait(1s)
}

// The look ahead's summary.
pub fn summary(tab: BrowserTab) -> Text { tab.texts(css(".summary p")).join("\n") }

// The screen has this family's number, and Copy link gives its link.
pub fn expect_copied_link(tab: BrowserTab, seed: Int) {
  expect tab.texts(css(".sharing b")) == ["Family {seed}"]
  tab.click("Copy link")
  expect tab.copied() == "https://page.test/?family={seed}" and tab.is_visible("Link copied.")
}

// The numbers in an attribute, such as a path or a transform.
pub fn numbers(tab: BrowserTab, selector: Str, attribute: Str) -> List<F64> {
  text = tab.attribute(css(selector), attribute) else panic("{selector} has no {attribute}")
  text.replace("(", " ").replace(")", " ").words().list().filter_map(word => word.to_float())
}

// A phone, two tablets and two laptops, which between them have every layout.
pub const windows: List<(Int, Int)> = [
  (360, 740), (700, 900), (830, 1100), (1024, 640), (1280, 800),
]

// A test can read all of a text that's been cut off, but a player can't.
pub fn expect_words_to_fit(tab: BrowserTab) {
  holders = "html, h1, h2, h3, p, li, td, dt, dd, button, label, figcaption, small, b, span"
  expect not tab.overflows_horizontally(css(holders))
}
