// Choosing a maker moves no choice, or the next click could land on another. The two tests here use
// five sizes of window. test/still_choices.mjs tries fewer plans, but in many more widths, with a
// scroll bar and on a phone.
import test_tabs { BrowserTab, css }
import ./gardener { Style }
import ./look_ahead { choices_after }
import ./planner { reasons, too_worn }
import ./visit { open_game, windows }

with test_tabs

// How far down the page each choice is, and then the page's foot. If that rose, a window that's
// scrolled near to it would slide.
fn places(tab: BrowserTab) -> List<(F64, F64)> {
  top = tab.bounding_box(css(".page")).y
  tab.bounding_boxes(css(".choice, .look-ahead"))
    .map(box => (box.x.round(), (box.y + box.height - top).round()))
}

// This makes every choice that's enabled, one after another, so the plans pile up.
test "choosing a maker moves no choice, in any size of window" {
  set_time_limit(240s)
  (width, height) = windows[each(0..windows.size)]
  (generations, style) = each((5, Style.careless), (46, Style.breeder))
  tab = open_game(generations, style)
  tab.resize(width, height)
  before = places(tab)
  for label in choices_after(generations, style) {
    if tab.is_disabled(label) { continue }

    tab.click(label)
    expect (label, places(tab)) == (label, before)
  }
}

// This is the only one that changes a reason by a rest, and not by a choice.
test "on a full bench, the choices don't move when the longest reason goes" {
  set_time_limit(120s)
  (width, height) = windows[each(0..windows.size)]
  tab = open_game(30, :breeder)
  tab.resize(width, height)
  expect reasons(tab) == ["", "", too_worn, "", "", ""]
  before = tab.bounding_box(css(".bench")).height
  tab.click("Rest Spud")
  expect reasons(tab) == ["", "", "Resting", "", "", ""]
  expect tab.bounding_box(css(".bench")).height == before
}
