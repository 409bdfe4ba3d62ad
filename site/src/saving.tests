// The game in the browser's storage: reloading it, a save that can't be read, and a full device.
import test_tabs { css, open_blank_tab, open_tab }
import ./visit { go_on, open_game, save_after, saved_text }

with test_tabs

test "a first visit starts a family, which is the same after a reload" {
  tab = open_tab("/")
  expect tab.texts(css(".bench .name-tag")) == ["Mabel", "Factory"] and tab.is_disabled("Undo")
  go_on(tab)
  before = tab.screen()
  tab.reload()
  expect tab.screen() == before
}

test "a save that breaks the rules is set aside" {
  tab = open_blank_tab()
  tab.store(:local, "family", `{"seed":0,"moves":["finish"]}`)
  tab.visit("/")
  go_on(tab)
  expect tab.is_visible("Generation 1 of 50") and tab.count(css(".scene.done")) == 3
}

// Family 0's first child, with legs by the robot of this number and the rest from the factory.
pub fn save_with_legs_by(maker: Str) -> Text {
  others = `"arm":"factory","ruler":"factory","eye":"factory","body":"factory"`
  `{"seed":0,"moves":[{"build":{"makers":{"legs":{"robot":` + maker + "}," + others + "}}}]}"
}

test "a bad save that arrives while the page is open is set aside, and the game goes on" {
  set_time_limit(120s)
  bad = each(
    "rust",
    `{"seed":1000000,"moves":[]}`,
    save_with_legs_by("1"),
    save_with_legs_by("-1"),
    save_with_legs_by("9007199254740993"),
  )
  tab = open_game(3)
  tab.store(:local, "family", save_with_legs_by("0"))
  expect tab.is_visible("Meet Parsnip")
  before = tab.screen()
  tab.store(:local, "family", bad)
  expect tab.screen() == before
  go_on(tab)
  tab.reload()
  expect tab.is_visible("Planning Fennel") and tab.stored(:local, "family.unread") == bad
}

test "while storage is full the game goes on with a warning, and is saved once there's room" {
  tab = open_game(2)
  tab.set_storage_full(true)
  for _ in 0..3 { go_on(tab) }
  expect tab.is_visible("Meet Teasel")
  expect tab.has_text(css("body"), "Your changes couldn't be saved on this device.")
  tab.set_storage_full(false)
  go_on(tab)
  expect saved_text(tab) == save_after(4, :careless)
}
