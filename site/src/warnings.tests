import test_tabs { css, open_tab, wait }
import ./gardener { Style }
import ./visit { expect_words_to_fit, go_on, open_game, open_save, saved_text }

with test_tabs

pub const lost_save = "Your saved family couldn't be read, so a new one has started."

test "opening on an unreadable save says so until a move is made, and sets the save aside" {
  bad = each("rust", "", `{"seed":0,"moves":["finish"]}`)
  tab = open_save(bad)
  expect tab.is_visible(lost_save) and tab.is_visible("Generation 1 of 50")
  go_on(tab)
  expect not tab.is_visible(lost_save) and tab.stored(:local, "family.unread") == bad
  child = tab.texts(css(".about h2"))
  tab.reload()
  expect not tab.is_visible(lost_save)
  expect child[0].starts_with("Meet ") and tab.texts(css(".about h2")) == child
}

test "the message about a lost save outlasts all that isn't a move, until it's dismissed" {
  tab = open_save("rust")
  for target in ["Eye by the factory", "Album", "Workshop", "New family"] {
    tab.click(target)
    wait(1m)
    expect tab.is_visible(lost_save)
  }

  tab.click("Dismiss")
  expect not tab.is_visible(lost_save) and tab.stored(:local, "family.unread") == "rust"
}

test "a move in either tab ends the message in both, and Undo doesn't bring it back" {
  tabs = [open_save("rust"), open_tab("/")]
  expect tabs.all(tab => tab.is_visible(lost_save))
  go_on(tabs[0])
  expect not tabs.any(tab => tab.is_visible(lost_save))
  tabs[1].click("Undo")
  expect tabs.all(tab => tab.is_disabled("Undo") and not tab.is_visible(lost_save))
}

test "a first visit and a good save get no message, even if a bad save then arrives" {
  generations = each(none, some(0), some(3))
  tab = if generations is some(played) { open_game(played) } else { open_tab("/") }
  expect not tab.is_visible(lost_save)
  tab.store(:local, "family", "rust")
  expect not tab.is_visible(lost_save)
  tab.reload()
  expect tab.is_visible(lost_save)
}

pub const bad_link = "That link doesn't name a family."

test "a bad link opens a random family, and says so until it's dismissed or a move is made" {
  set_time_limit(120s)
  rest =
    each("=1000000", "=-1", "=7.0", "=12abc", "=", "={"9".repeat(30)}", "", "=+7", "=%ff", "=7%")
  tab = open_tab("/?family{rest}")
  expect tab.is_visible(bad_link) and tab.is_visible("Generation 1 of 50")
  expect saved_text(tab) is none
  if each(true, false) { tab.click("Dismiss") } else { go_on(tab) }
  expect not tab.is_visible(bad_link)
  tab.reload()
  expect not tab.is_visible(bad_link)
}

test "an address with no link, or a good one, gets no message" {
  tab = open_tab(each("/", "/?from=mail", "/?subfamily=x", "/#family=x", "/?family=0"))
  expect tab.is_visible("Generation 1 of 50") and not tab.is_visible(bad_link)
}

test "a bad link leaves a saved game as it was" {
  tab = open_game(each(0, 3, 7))
  (before, screen) = (saved_text(tab), tab.screen())
  tab.visit("/?family=12abc")
  expect tab.is_visible(bad_link)
  tab.click("Dismiss")
  expect saved_text(tab) == before and tab.screen() == screen
}

test "the message about a bad link outlasts all that isn't a move, and a move in any tab ends it" {
  set_time_limit(120s)
  other = open_game(3)
  tab = open_tab("/?family=12abc")
  tab.reload()
  for target in ["Eye by the factory", "Album", "Workshop", "Look ahead", "Undo"] {
    tab.click(target)
    expect tab.is_visible(bad_link)
  }

  if each(true, false) {
    for target in ["New family", "Start over"] { tab.click(target) }
  }

  expect tab.is_visible(bad_link) and not other.is_visible(bad_link)
  go_on(each(tab, other))
  expect not tab.is_visible(bad_link)
  tab.click("Undo")
  expect not tab.is_visible(bad_link)
}

test "both messages can be read on a phone, and each is dismissed by keyboard" {
  tab = open_save("rust")
  tab.resize(360, 740)
  tab.visit("/?family=12abc")
  expect tab.count(css(".warnings .alert")) == 2
  expect_words_to_fit(tab)
  for left in [bad_link, ""] {
    tab.focus("How to play")
    tab.press("tab")
    tab.press("enter")
    expect tab.texts(css(".warnings span")).join("") == left
  }
}

test "the message about a bad link is in sight above an ending" {
  set_time_limit(120s)
  (width, height) = each((360, 740), (1024, 640))
  tab = open_game(50, each(Style.careless, Style.breeder))
  tab.resize(width, height)
  tab.visit("/?family=12abc")
  expect tab.count(css(".ending")) == 1 and tab.bounding_box(css(".warnings")).y >= 0.0
}

test "an ending still takes the focus when its move is the one that ends that message" {
  tab = open_game(6)
  go_on(tab)
  tab.visit("/?family=12abc")
  go_on(tab)
  expect not tab.is_visible(bad_link) and tab.is_focused("Open the album")
}
