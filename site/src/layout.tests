// What fits in the window, on whole screens and with the usual font. test/large_fonts.mjs tries the
// larger fonts.
import test_tabs { BrowserTab, css, open_blank_tab, wait }
import ./gardener { Style }
import ./visit { expect_words_to_fit, go_on, open_game, save_after, windows }
import ./warnings { lost_save }

with test_tabs

test "every screen fits a phone" {
  tab = open_game(12, :breeder)
  tab.resize(360, 740)
  for target in ["Build Chive", "Album", "Register", "Workshop"] {
    expect not tab.overflows_horizontally(css("html"))
    tab.click(target)
  }
}

test "no words are cut off, on any screen in any size of window" {
  set_time_limit(120s)
  (width, height) = windows[each(0..windows.size)]
  tab = open_game(19, :perfectionist)
  tab.resize(width, height)
  expect_words_to_fit(tab)
  for target in [css(".go-on"), "Album", "Register", "Workshop", css(".go-on"), "How to play"] {
    tab.click(target)
    wait(1s)
    expect_words_to_fit(tab)
  }

  expect tab.count(css(".ending")) == 1
}

// The verdicts, the summary, the limbs' choices and Build are wholly in the window, and none covers
// another.
fn expect_planning_in_sight(tab: BrowserTab, width: Int, height: Int, makers: Int) {
  tab.resize(width, height)
  boxes =
    tab.bounding_boxes(css(".verdict, .summary, .part-legs .choice, .part-arm .choice, .go-on"))
  expect boxes.size == 3 + 1 + 2 * makers + 1
  covers = tab.bounding_boxes(css(".scene > svg, .reason, .advice, .masthead, .warnings"))
  for at, box in boxes {
    expect box.x >= 0.0 and box.x + box.width <= F64(width)
    expect box.y >= 0.0 and box.y + box.height <= F64(height)
    expect not (boxes[..at] + covers).any(other => other.overlaps(box))
  }
}

// The smallest window that's promised, two common laptops and an upright tablet. Then both sides of
// the compact layout's edge, and a window that's very wide and short.
const roomy_windows: List<(Int, Int)> = [
  (1024, 640),
  (1024, 768),
  (1366, 650),
  (1024, 1366),
  (1260, 640),
  (1261, 640),
  (1260, 870),
  (2560, 640),
]

test "from 1024 by 640 up, the verdicts, the summary, the limbs' choices and Build are in sight" {
  set_time_limit(120s)
  (generations, style, child) = each(
    (30, Style.breeder, "Axle"),
    (4, Style.careless, "Thistle"),
    (3, Style.careless, "Teasel"),
    (2, Style.careless, "Dot"),
  )
  tab = open_game(generations, style)
  expect tab.texts(css(".go-on")) == ["Build {child}"]
  for (width, height) in roomy_windows {
    expect_planning_in_sight(tab, width, height, min(generations + 1, 5) + 1)
  }
}

test "they're still in sight on a touch screen, even under the message about a lost save" {
  set_time_limit(120s)
  tab = open_blank_tab()
  tab.add_touch_screen()
  tab.store(:local, "family", "rust")
  tab.visit("/")
  expect tab.is_visible(lost_save)
  for (width, height) in roomy_windows { expect_planning_in_sight(tab, width, height, 2) }
  tab.store(:local, "family", save_after(30, :breeder))
  for (width, height) in roomy_windows { expect_planning_in_sight(tab, width, height, 6) }
}

test "they're still in sight under the message about a bad link, alone or beside the other" {
  set_time_limit(120s)
  (save, makers, warnings) = each(
    ("rust", 2, 2),
    (save_after(2, :careless), 4, 1),
    (save_after(4, :careless), 6, 1),
    (save_after(30, :breeder), 6, 1),
  )
  tab = open_blank_tab()
  if each(false, true) { tab.add_touch_screen() }
  tab.store(:local, "family", save)
  tab.visit("/?family=rust")
  expect tab.count(css(".warnings .alert")) == warnings
  for (width, height) in roomy_windows { expect_planning_in_sight(tab, width, height, makers) }
}

test "the summary is in sight in the garden too" {
  tab = open_game(4)
  go_on(tab)
  tab.resize(1024, 640)
  box = tab.bounding_box(css(".summary"))
  expect box.y >= 0.0 and box.y + box.height <= 640.0 and box.x + box.width <= 1024.0
}
