// The page's keys, and random clicks all over it.
import test_tabs { BrowserTab, css, wait }
import ./visit { open_game, saved_text }

with test_tabs

// Holds a key for two seconds.
fn hold(tab: BrowserTab, key: Str) {
  tab.key_down(key)
  for _ in 0..40 {
    wait(50ms)
    tab.key_repeat(key)
  }

  tab.key_up(key)
}

test "holding U takes back one move, and not the whole game" {
  tab = open_game(12, :breeder)
  hold(tab, "u")
  expect tab.texts(css(".generation span")) == ["Generation 12 of 50"]
}

test "holding a key does just what one press does" {
  set_time_limit(120s)
  (generations, target, key) = each(
    (3, ".go-on", "u"),
    (3, ".go-on", "b"),
    (3, ".go-on", "enter"),
    (3, ".go-on", "space"),
    (3, "[aria-label=Undo]", "enter"),
    (3, "[aria-label=Undo]", "space"),
    (3, "[aria-label='New family']", "enter"),
    (7, ".epilogue .primary", "enter"),
  )
  saves = [false, true].map(is_held => {
    tab = open_game(generations)
    tab.focus(css(target))
    if is_held { hold(tab, key) } else { tab.press(key) }
    wait(1s)
    saved_text(tab)
  })

  expect saves[0] == saves[1]
}

test "U keeps the plan when there's nothing to undo" {
  tab = open_game()
  tab.click("Eye by the factory")
  tab.press("u")
  expect tab.is_checked("Eye by the factory")
}

test "a key does what its button does, and nothing if that's disabled or out of sight" {
  set_time_limit(120s)
  (key, button) = each(("u", "[aria-label=Undo]"), ("b", ".go-on"))
  (generations, place) = (each(0, 2, 7), each("Workshop", "Album"))
  screens = [false, true].map(is_by_key => {
    tab = open_game(generations)
    if generations < 7 { tab.click("Eye by the factory") }
    tab.click(place)
    if is_by_key {
      tab.press(key)
    } else if tab.count(css("{button}:enabled")) == 1 {
      tab.click(css(button))
    }

    wait(1s)
    tab.screen()
  })

  expect screens[0] == screens[1]
}

test "the keys do what the help says, but not from behind a dialog or the album" {
  tab = open_game()
  tab.press("?")
  expect tab.is_visible("Where errors come from")
  tab.press("b")
  tab.click("Back to the robots")
  tab.click("Album")
  tab.press("b")
  tab.click("Workshop")
  expect tab.is_visible("Planning Parsnip")
  tab.click("Eye by the factory")
  tab.press("b")
  expect tab.is_visible("Meet Parsnip")
  wait(1s)
  tab.press("u")
  expect tab.is_visible("Planning Parsnip")
}

test "no run of clicks makes the page panic" {
  set_time_limit(120s)
  open_game(each(0, 5)).run_random_steps(60)
}
