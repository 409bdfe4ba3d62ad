import test_tabs { BrowserTab, css, open_tab, wait }
import ./diary
import ./gardener { Style }
import ./visit { expect_copied_link, go_on, open_game, open_save, save_after, saved_text, summary }
import ./warnings { bad_link, lost_save }

with test_tabs

const question = "Start family 271828?"

fn childs_errors(tab: BrowserTab) -> List<Text> { tab.texts(css(".choice:has(:checked) .error")) }

fn expect_start_of_271828(tab: BrowserTab) {
  expect tab.is_visible("Generation 1 of 50") and tab.is_visible("Planning Ratchet")
  expect tab.count(css(".bloom.open")) == 6 and tab.is_visible("5 spares left")
  expect summary(tab) == "Left alone: 12 of 12 chores."
  expect childs_errors(tab) == ["−4%", "−1%", "+3%", "−4°", "0%"]
  tab.click("Mabel's record")
  expect tab.texts(css(".part-tab b")) == ["−2%", "−1%", "+3%", "−2°", "0%"]
  tab.click("Close")
  tab.click("Album")
  expect tab.is_visible("Family 271828")
}

test "a link starts its family, and a reload keeps it before its first move" {
  tab = open_tab("/?family=271828")
  expect_start_of_271828(tab)
  tab.reload()
  expect_start_of_271828(tab)
  expect_start_of_271828(open_tab("/"))
}

test "a reload or the same link carries the game on, and at last shows its ending" {
  set_time_limit(120s)
  tab = open_tab("/?family=271828")
  for _ in 0..4 { go_on(tab) }
  for is_by_link in [false, true] {
    if is_by_link { tab.visit("/?family=271828") } else { tab.reload() }
    expect tab.is_visible("Generation 3 of 50") and tab.is_visible("Planning Bolt")
    expect not tab.is_visible(question)
    tab.click("Album")
    expect tab.texts(css(".photo b")) == ["Mabel the founder", "Ratchet no. 1", "Pip no. 2"]
  }

  tab.click("Workshop")
  for _ in 0..10 { go_on(tab) }
  expect tab.has_text(
    css(".epilogue"),
    "The last bloom wilted in generation 7. Gasket did its best",
  )
  expect tab.texts(css(".stats dd"))[0] == "15 of 21"
  ending = tab.screen()
  tab.visit("/?family=0271828")
  expect tab.screen() == ending
  expect_copied_link(tab, 271828)
}

test "a copied link starts the family afresh in a friend's browser" {
  tab = open_game(3)
  tab.click("Album")
  tab.click("Copy link")
  address = tab.copied()?.strip_prefix("https://page.test") else panic("no link was copied")
  friend = open_tab(address, browser: "friend")
  expect friend.is_visible("Generation 1 of 50") and friend.is_visible("Planning Parsnip")
}

test "leading zeros and other things in the address are ignored" {
  address = each(
    "/?family=007&from=mail",
    "/?from=mail&family=7#top",
    "/?family=%37",
    "/?family=7&family=8",
    "/?from=%ff%&family=7",
  )
  tab = open_tab(address)
  expect tab.is_visible("Planning Dibber")
  expect summary(tab) == "Left alone: 11 of 12 chores. First miss in generation 4."
  tab.click("Album")
  expect_copied_link(tab, 7)
}

test "after a link, New family draws a random one, and a reload keeps that" {
  tab = open_tab("/?family=999999")
  expect tab.is_visible("Planning Pulley")
  expect childs_errors(tab) == ["−2%", "+1%", "+3%", "+4°", "0%"]
  tab.click("Album")
  expect_copied_link(tab, 999999)
  tab.click("New family")
  seed = diary.read(saved_text(tab) else "")?.seed else panic("the new family wasn't saved")
  expect seed != 999999 and tab.is_visible("Family {seed}") and not tab.is_visible("Link copied.")
  tab.reload()
  tab.click("Album")
  expect_copied_link(tab, seed)
}

test "Back doesn't follow a link a second time" {
  tab = open_tab("/?family=999999")
  tab.click("New family")
  drawn = saved_text(tab)
  tab.visit("/?from=mail")
  tab.back()
  expect tab.address() == "/" and saved_text(tab) == drawn
}

test "a link replaces a family that has no moves without asking" {
  tab = open_game()
  tab.visit("/?family=271828")
  expect_start_of_271828(tab)
}

test "a link asks before it replaces a game, even a finished one" {
  set_time_limit(120s)
  (generations, style) = each((3, Style.careless), (7, Style.careless), (50, Style.breeder))
  tab = open_game(generations, style)
  before = saved_text(tab)
  tab.visit("/?family=271828")
  tab.reload()
  expect tab.is_visible(question) and saved_text(tab) == before
  expect tab.is_visible("Your family 0 and its album will be gone for good.")
  tab.click("Start over")
  expect_start_of_271828(tab)
  tab.reload()
  expect_start_of_271828(tab)
}

test "declining a link keeps the game, and a reload doesn't ask again" {
  set_time_limit(120s)
  (generations, key) = (each(3, 7), each(none, some("escape"), some("enter")))
  tab = open_game(generations)
  (before, screen) = (saved_text(tab), tab.screen())
  tab.visit("/?family=271828")
  for shortcut in ["u", "b"] { tab.press(shortcut) }
  expect tab.is_visible(question)
  if key is some(pressed) { tab.press(pressed) } else { tab.click("Cancel") }
  expect saved_text(tab) == before and tab.screen() == screen
  tab.reload()
  expect saved_text(tab) == before and tab.screen() == screen
}

test "a yes to a link doesn't erase what another tab has played since the question" {
  tab = open_game(3)
  tab.visit("/?family=271828")
  other = save_after(9, :breeder, seed: 5)
  tab.store(:local, "family", other, is_heard: each(true, false))
  tab.click("Start over")
  expect saved_text(tab) == other and tab.is_visible("Generation 10 of 50")
}

test "a tab that was opened by a link follows another tab's link, and doesn't take it back" {
  first = open_tab("/?family=7")
  first.click("Eye by the factory")
  second = open_tab("/?family=271828")
  expect_start_of_271828(first)
  first.reload()
  expect_start_of_271828(first)
  expect_start_of_271828(second)
}

test "a link sets an unreadable save aside, and the page says that it was lost" {
  tab = open_save("rust")
  tab.visit("/?family=271828")
  expect tab.is_visible(lost_save)
  expect tab.stored(:local, "family.unread") == "rust"
  expect_start_of_271828(tab)
}

test "two people who make the same moves from one link see the same game, whatever they had" {
  set_time_limit(120s)
  address = "/?family={each(0, 314159, 999999)}"
  veteran = open_save(save_after(12, :breeder, seed: 5))
  veteran.visit(address)
  veteran.click("Start over")
  newcomer = open_tab(address, browser: "friend")
  for tab in [veteran, newcomer] { tab.click("Eye by the factory") }
  while newcomer.count(css(".ending")) == 0 {
    expect veteran.screen() == newcomer.screen()
    for tab in [veteran, newcomer] { go_on(tab) }
  }

  expect veteran.screen() == newcomer.screen()
}

// A test's address has to start with one slash, so this adds a dot, which the browser takes out.
fn with_slashes(path: Str) -> Text { "/.{path}" }

test "after a link with extra slashes, a reload keeps a new family" {
  tab = open_tab(with_slashes(each("//?family=7", "///?family=7")))
  tab.click("Album")
  expect tab.is_visible("Family 7") and tab.address() == "/"
  tab.click("New family")
  drawn = tab.texts(css(".sharing b"))
  tab.reload()
  tab.click("Album")
  expect drawn != ["Family 7"] and tab.texts(css(".sharing b")) == drawn
}

test "a link under a folder leaves just the folder in the address, and in Copy link" {
  tab = open_tab(with_slashes("//robots/?from=mail&family=007#top"))
  tab.click("Album")
  expect tab.is_visible("Family 7") and tab.address() == "/robots/"
  tab.click("Copy link")
  expect tab.copied() == "https://page.test/robots/?family=7"
}

test "a link with a doubled slash stays declined, and a bad one's message stays dismissed" {
  tab = open_game(3)
  tab.visit(with_slashes("//?family=7"))
  expect tab.is_visible("Start family 7?")
  tab.click("Cancel")
  tab.reload()
  expect not tab.is_visible("Start family 7?") and tab.is_visible("Generation 4 of 50")
  expect saved_text(tab) == save_after(3, :careless)

  tab.visit(with_slashes("//?family=x"))
  expect tab.is_visible(bad_link)
  tab.click("Dismiss")
  tab.reload()
  expect not tab.is_visible(bad_link)
}

// The screen, which includes the address, and the save, once a link is answered and after a reload.
fn story_of(address: Str, generations: Int, answer: Str?) -> List<(Text, Text?)> {
  tab = open_game(generations)
  tab.visit(address)
  if answer is some(button) {
    expect tab.address().contains("family=")
    tab.click(button)
    wait(1s)
  }

  expect not tab.address().contains("family=")
  answered = (tab.screen(), saved_text(tab))
  tab.reload()
  reloaded = (tab.screen(), saved_text(tab))
  tab.close()
  [answered, reloaded]
}

test "however many slashes its path starts with, a link does just what it does with one" {
  set_time_limit(120s)
  path = each("/", "/index.html", "/example.com/robots//")
  (query, generations, answer) = each(
    ("?family=7#top", 0, none),
    ("?family=0", 3, none),
    ("?family=7", 3, some("Cancel")),
    ("?from=mail&family=7", 3, some("Start over")),
    ("?family=x", 3, some("Dismiss")),
    ("?family=x", 0, some("Build Parsnip")),
  )
  usual = story_of("{path}{query}", generations, answer)
  for extra in ["/", "///"] {
    expect story_of(with_slashes("{extra}{path}{query}"), generations, answer) == usual
  }
}
