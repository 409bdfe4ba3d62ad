import test_tabs { BrowserTab, css, open_blank_tab, open_tab, wait }
import ./visit { go_on, open_game, save_after, saved_text }

with test_tabs

test "a first visit starts a family, which is the same after a reload" {
  tab = open_tab("/")
  expect tab.texts(css(".bench .name-tag")) == ["Mabel", "Factory"] and tab.is_disabled("Undo")
  go_on(tab)
  before = tab.screen()
  tab.reload()
  expect tab.screen() == before
}

test "Undo takes back a child, and returns its spare and its plan" {
  tab = open_game()
  tab.click("Eye by the factory")
  go_on(tab)
  go_on(tab)
  tab.click("Legs by Mabel")
  tab.click("Undo")
  expect tab.is_visible("Meet Parsnip")
  tab.click("Undo")
  expect tab.is_checked("Eye by the factory") and tab.is_checked("Legs by Mabel")
  tab.click("Eye by Mabel")
  expect tab.is_visible("5 spares left") and tab.is_disabled("Undo")
}

test "Undo steps back through each screen of a game, from its ending to an elder's help" {
  tab = open_game(3)
  tab.click("Rest Parsnip")
  var screens = List<Text>()
  while not tab.is_visible("The garden has gone to seed") {
    screens.push(tab.screen())
    if screens.size == 4 { tab.click("Pick the tomato: ask Parsnip") } else { go_on(tab) }
  }

  expect screens.size == 9
  for before in screens.reversed() {
    tab.press("u")
    expect tab.screen() == before
  }
}

test "starting over asks first" {
  tab = open_game(3)
  tab.click("New family")
  tab.press("escape")
  expect tab.is_visible("Generation 4 of 50")
  tab.click("Legs by Mabel")
  tab.click("New family")
  tab.click("Start over")
  expect tab.is_visible("Generation 1 of 50") and tab.is_checked("Legs by Mabel")
}

test "the question before a new family says what will be lost, and Cancel loses nothing" {
  tab = open_game()
  go_on(tab)
  (before, save) = (tab.screen(), saved_text(tab))
  tab.click("New family")
  expect tab.is_visible("Start a new family?")
  expect tab.is_visible("This family and its album will be gone for good.")
  tab.click("Cancel")
  expect tab.is_visible("Meet Parsnip") and tab.screen() == before
  expect saved_text(tab) == save
}

test "a second tab follows the first, and drops a plan or a record that no longer fits" {
  first = open_game(3)
  second = open_tab("/")
  second.click("Legs by Dot")
  second.click("Eye by Mabel")
  second.click("Dot's record")
  expect second.count(css("dialog[open]")) == 1
  first.click("Undo")
  first.click("Undo")
  expect second.is_visible("Planning Dot") and second.count(css("dialog[open]")) == 0
  expect second.is_checked("Eye by Fennel")
  go_on(first)
  expect second.is_visible("Meet Dot") and second.count(css("dialog[open]")) == 0
}

test "a save that breaks the rules is set aside" {
  tab = open_blank_tab()
  tab.store(:local, "family", `{"seed":0,"moves":["finish"]}`)
  tab.visit("/")
  go_on(tab)
  expect tab.is_visible("Generation 1 of 50") and tab.count(css(".scene.done")) == 3
}

fn save_with_legs_by(maker: Str) -> Text {
  others = `"arm":"factory","ruler":"factory","eye":"factory","body":"factory"`
  `{"seed":0,"moves":[{"build":{"makers":{"legs":{"robot":` + maker + "}," + others + "}}}]}"
}

test "a bad save that arrives while the page is open is set aside, and the game goes on" {
  set_time_limit(120s)
  bad = each(
    "rust",
    `{"seed":1000000,"moves":[]}`,
    save_with_legs_by("1"),
    save_with_legs_by("-1"),
    save_with_legs_by("9007199254740993"),
  )
  tab = open_game(3)
  tab.store(:local, "family", save_with_legs_by("0"))
  expect tab.is_visible("Meet Parsnip")
  before = tab.screen()
  tab.store(:local, "family", bad)
  expect tab.screen() == before
  go_on(tab)
  tab.reload()
  expect tab.is_visible("Planning Fennel") and tab.stored(:local, "family.unread") == bad
}

test "while storage is full the game goes on with a warning, and is saved once there's room" {
  tab = open_game(2)
  tab.set_storage_full(true)
  for _ in 0..3 { go_on(tab) }
  expect tab.is_visible("Meet Teasel")
  expect tab.has_text(css("body"), "Your changes couldn't be saved on this device.")
  tab.set_storage_full(false)
  go_on(tab)
  expect saved_text(tab) == save_after(4, :careless)
}

test "when two tabs build at once, the first child stands and the save still loads" {
  tab = open_game()
  tab.click("Legs by the factory")
  tab.store(:local, "family", save_with_legs_by("0"), is_heard: false)
  expect tab.is_visible("Planning Parsnip")
  go_on(tab)
  expect tab.is_visible("Meet Parsnip") and tab.is_visible("1 spare left")
  tab.reload()
  expect tab.is_visible("Meet Parsnip") and tab.is_visible("1 spare left")
}

test "New family, in a tab that has missed a whole game, doesn't erase that game" {
  tab = open_game()
  won = save_after(50, :breeder)
  tab.store(:local, "family", won, is_heard: false)
  tab.click("New family")
  expect saved_text(tab) == won
  expect tab.is_visible("Fifty generations, and still useful")
}

// Every kind of change to the save, as the generations to play first and then the clicks that make
// it.
const changes: List<(Int, List<Text>)> = [
  (0, ["Build Parsnip"]),
  (0, ["Build Parsnip", "Next generation"]),
  (
    3,
    [
      "Rest Parsnip",
      "Build Teasel",
      "Next generation",
      "Build Thistle",
      "Pick the tomato: ask Parsnip",
    ],
  ),
  (3, ["Undo"]),
  (3, ["New family", "Start over"]),
  (7, ["Try again from generation 1", "Go back"]),
]

test "a click changes no game but the one that its tab was showing" {
  set_time_limit(120s)
  (generations, clicks) = changes[each(0..changes.size)]
  tab = open_game(generations)
  for target in clicks[..clicks.size - 1] {
    tab.click(target)
    wait(1s)
  }

  // Another tab makes the same moves with family 5, whose rules would allow the last click too.
  shown = saved_text(tab) else panic("the game wasn't saved")
  other = shown.replace(`"seed":0`, `"seed":5`)
  tab.store(:local, "family", other, is_heard: false)
  tab.click(clicks[clicks.size - 1])
  expect other != shown and saved_text(tab) == other

  // The tab catches up.
  after = tab.screen()
  tab.reload()
  expect tab.screen() == after
}

test "a yes is about the game that was showing when the question was asked" {
  tab = open_game(3)
  tab.click("New family")
  other = save_after(9, :breeder, seed: 5)
  tab.store(:local, "family", other)
  tab.click("Start over")
  expect saved_text(tab) == other and tab.is_visible("Generation 10 of 50")
}

// Holds a key for two seconds.
fn hold(tab: BrowserTab, key: Str) {
  tab.key_down(key)
  for _ in 0..40 {
    wait(50ms)
    tab.key_repeat(key)
  }

  tab.key_up(key)
}

test "holding U takes back one move, and not the whole game" {
  tab = open_game(12, :breeder)
  hold(tab, "u")
  expect tab.texts(css(".generation span")) == ["Generation 12 of 50"]
}

test "holding a key does just what one press does" {
  set_time_limit(120s)
  (generations, target, key) = each(
    (3, ".go-on", "u"),
    (3, ".go-on", "b"),
    (3, ".go-on", "enter"),
    (3, ".go-on", "space"),
    (3, "[aria-label=Undo]", "enter"),
    (3, "[aria-label=Undo]", "space"),
    (3, "[aria-label='New family']", "enter"),
    (7, ".epilogue .primary", "enter"),
  )
  saves = [false, true].map(is_held => {
    tab = open_game(generations)
    tab.focus(css(target))
    if is_held { hold(tab, key) } else { tab.press(key) }
    wait(1s)
    saved_text(tab)
  })

  expect saves[0] == saves[1]
}

test "U keeps the plan when there's nothing to undo" {
  tab = open_game()
  tab.click("Eye by the factory")
  tab.press("u")
  expect tab.is_checked("Eye by the factory")
}

test "a key does what its button does, and nothing if that's disabled or out of sight" {
  set_time_limit(120s)
  (key, button) = each(("u", "[aria-label=Undo]"), ("b", ".go-on"))
  (generations, place) = (each(0, 2, 7), each("Workshop", "Album"))
  screens = [false, true].map(is_by_key => {
    tab = open_game(generations)
    if generations < 7 { tab.click("Eye by the factory") }
    tab.click(place)
    if is_by_key {
      tab.press(key)
    } else if tab.count(css("{button}:enabled")) == 1 {
      tab.click(css(button))
    }

    wait(1s)
    tab.screen()
  })

  expect screens[0] == screens[1]
}

test "no run of clicks makes the page panic" {
  set_time_limit(120s)
  open_game(each(0, 5)).run_random_steps(60)
}
