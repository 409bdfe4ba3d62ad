import test_tabs { BrowserTab, css }
import ./gardener { Style }
import ./visit {
  expect_copied_link, expect_words_to_fit, open_game, open_save, save_after, won_game,
}

with test_tabs

type RefusingCopier {}

RefusingCopier is Copier {
  fn write(self, _text: Str) -> Copier.write { :refused }
}

fn message(tab: BrowserTab) -> Text { tab.texts(css(".sharing [role=status]")).join("") }

test "the album has the family's number, and copies its link" {
  tab = open_game(3)
  tab.click("Album")
  expect tab.is_visible("Family 0") and not tab.is_visible("Link copied.")
  tab.click("Copy link")
  expect tab.copied() == "https://page.test/?family=0" and tab.is_visible("Link copied.")
}

test "both endings have the family's number and its link" {
  (style, heading) = each(
    (Style.careless, "The garden has gone to seed"),
    (Style.breeder, "Fifty generations, and still useful"),
  )
  tab = open_save(save_after(50, style, seed: 271828))
  expect tab.is_visible(heading)
  expect_copied_link(tab, 271828)
}

test "a game that was won before there were links has one too" {
  tab = open_save(won_game)
  expect tab.is_visible("Fifty generations, and still useful")
  expect_copied_link(tab, 3)
}

test "the link carries nothing else from the address" {
  tab = open_game()
  tab.visit(each("/?from=mail#top", "/.//", "/.///?family=x"))
  tab.click("Album")
  expect_copied_link(tab, 0)
}

test "the number, the link and the message follow another tab's change of family" {
  place = each("Workshop", "Album")
  tab = open_game(7)
  tab.click(place)
  expect_copied_link(tab, 0)
  for seed in [5, 0] {
    tab.store(:local, "family", save_after(50, :careless, seed: Seed(seed)))
    expect message(tab) == ""
    expect_copied_link(tab, seed)
  }
}

test "Copy link is reached and pressed by keyboard" {
  (place, before) = each(("Workshop", "Start a new family"), ("Album", "How to play"))
  tab = open_game(7)
  tab.click(place)
  tab.focus(before)
  for _ in 0..2 {
    if not tab.is_focused("Copy link") { tab.press("tab") }
  }

  expect tab.is_focused("Copy link")
  tab.press("enter")
  expect tab.is_visible("Link copied.")
}

test "if the browser won't copy, a phone shows the whole link" with Copier = RefusingCopier {} {
  set_time_limit(120s)
  place = each("Workshop", "Album")
  tab = open_game(7)
  tab.resize(360, 740)
  tab.click(place)
  tab.click("Copy link")
  expect tab.is_visible("https://page.test/?family=0") and not tab.is_visible("Link copied.")
  expect_words_to_fit(tab)
  expect not tab.overflows_horizontally(css(".sharing, .sharing *"))
  box = tab.bounding_box(css(".sharing code"))
  expect box.x >= 0.0 and box.x + box.width <= 360.0
  expect box.y >= 0.0 and box.y + box.height <= 740.0
}

test "a link that's shown goes with its family" with Copier = RefusingCopier {} {
  tab = open_game()
  tab.click("Album")
  tab.click("Copy link")
  expect message(tab).ends_with("/?family=0")
  tab.click("New family")
  expect message(tab) == "" and not tab.is_visible("Family 0")
}
