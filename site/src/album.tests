import test_tabs { BrowserTab, css, open_tab, wait }
import ./captions { expect_few_repeats, hints_at_a_fault }
import ./garden { Seed }
import ./parts { Kind }
import ./visit { go_on, open_game, open_save, save_after }

with test_tabs

fn open_album(generations: Int) -> BrowserTab {
  tab = open_game(generations)
  tab.click("Album")
  tab
}

test "the album has every robot that's been built, and none that's only planned" {
  expect open_album(2).texts(css(".photo b"))
    == ["Mabel the founder", "Parsnip no. 1", "Fennel no. 2"]
}

test "a new family's album says what to do" {
  tab = open_album(0)
  expect tab.is_visible("There's room for fifty more. Build the first in the workshop.")
  tab.click("Only the happy accidents (0)")
  expect tab.is_visible("No errors have cancelled yet. Look for a ★ in the workshop.")
}

// Parsnip makes a work arm of −2 copied, +2 for its ruler, +3 for its eye and −3 for its wear.
test "a happy accident is starred in the workshop, and remembered in the album" {
  tab = open_game(1)
  expect tab.count(css(".part-arm .choice:has(:checked) .sparkle")) == 1
    and tab.count(css(".sparkle")) == 1
  expect tab.is_visible("★ Errors cancel in its work arm!")
  go_on(tab)
  tab.click("Album")
  tab.click("Only the happy accidents (1)")
  expect tab.texts(css(".photo b")) == ["Fennel no. 2"]
  expect tab.texts(css(".sticker")) == ["★ Errors cancelled in its work arm"]
  expect tab.count(css(".lucky")) == 1 and tab.attribute(css(".chart-arm .lucky"), "cx") == "200"
  tab.click(css(".photo"))
  expect tab.texts(css("[aria-selected=true] .part-tab small")) == ["Work arm"]
}

test "the switch counts parts, as the ending does, and gives the robots too if they're fewer" {
  (seed, count, label, photo) =
    each((Seed(176), "3", "3, in 1 robot", "no. 7"), (Seed(0), "1", "1", "no. 2"))
  tab = open_save(save_after(50, :careless, seed: seed))
  expect tab.is_visible("Generation 7 of 50") and tab.texts(css(".stats dd"))[2] == count
  tab.click("Open the album")
  tab.click("Only the happy accidents ({label})")
  expect tab.texts(css(".photo small")) == [photo]
}

test "in a whole game, the ending and the switch both count the charts' gold dots" {
  set_time_limit(120s)
  (seed, dots, robots, label) = each((Seed(0), 7, 7, "7"), (Seed(14), 10, 9, "10, in 9 robots"))
  tab = open_save(save_after(50, :breeder, seed: seed))
  expect tab.texts(css(".stats dd"))[2] == "{dots}"
  tab.click("Open the album")
  expect tab.count(css(".lucky")) == dots
  tab.click("Only the happy accidents ({label})")
  expect tab.count(css(".photo")) == robots and tab.count(css(".sticker")) == robots
}

test "a winning album's captions seldom repeat, and are the ones that its robots always had" {
  set_time_limit(120s)
  albums = [30, 50].map(generations => {
    tab = open_game(generations, :breeder)
    tab.click("Album")
    tab.texts(css(".photo i"))
  })

  expect albums[1].size == 51 and albums[1][..=30] == albums[0]
  expect_few_repeats(albums[1])
  expect Set.of(albums[1]).size == 43
}

test "a robot has the same caption when it's built, in the album and in its record" {
  tab = open_game(3)
  go_on(tab)
  caption: List<Text> = ["The biggest head yet."]
  expect tab.texts(css(".caption")) == caption
  tab.click("Album")
  expect tab.texts(css(".photo:last-child i")) == caption
  tab.click(css(".photo:last-child"))
  expect tab.texts(css(".sitter p")) == caption
}

test "a perfect robot isn't said to have faults, in the garden, the album or its record" {
  set_time_limit(120s)
  tab = open_tab("/?family=271828")
  var in_gardens = List<Text>()
  for at, maker in ["the factory", "Mabel", "Ratchet", "Bolt", "Bean", "Ratchet"] {
    for kind in Kind.all { tab.click("{kind.label} by {maker}") }
    if at + 1 is 2 | 4 { tab.click("Rest Ratchet") }
    go_on(tab)
    in_gardens.append(tab.texts(css(".caption")))
    go_on(tab)
  }

  tab.click("Album")
  album = tab.texts(css(".photo i"))
  expect album[1..] == in_gardens and album[3] != album[6]
  expect album[..3] == [
    "Came from the factory only slightly wrong.",
    "Very vain about its factory legs, work arm, ruler arm, eye and body.",
    "Nothing wrong that a hat wouldn't hide.",
  ]
  for (name, generation) in [("Bolt", 3), ("Hinge", 6)] {
    tab.click(css(".photo", showing: name))
    expect tab.texts(css(".part-tab b")) == ["0%", "0%", "0%", "0°", "0%"]
    expect tab.texts(css(".sitter p")) == [album[generation]]
    expect (album[generation], hints_at_a_fault(album[generation])) == (album[generation], false)
    tab.click("Close")
  }
}

test "a chart follows its part's error down the generations" {
  tab = open_album(4)

  // The legs went +2, −1, −5, −10, −16, and the chart's 55 units reach to 20.
  expect tab.attribute(css(".chart-legs .actual"), "points")
    == "0.0,-5.5 50.0,2.8 100.0,13.8 150.0,27.5 200.0,44.0"
  expect tab.attribute(css(".chart-legs .ideal"), "points")
    == "0.0,0.0 50.0,0.0 100.0,0.0 150.0,-2.8 200.0,-2.8"
  expect tab.texts(css(".chart-legs text")) == ["+20", "0", "−20"]
  tab.type("Generation", "2")
  expect tab.texts(css(".chart b")) == ["−5%", "0%", "+6%", "−11°", "+6%"]
  expect tab.attribute(css(".chart-legs .marker"), "cx") == "100"
}

test "the flip book plays from the founder to the youngest, and can be stopped" {
  tab = open_album(4)
  tab.click("Flip through")
  expect tab.is_visible("Mabel, generation 0")
  wait(500ms)
  tab.click("Stop")
  wait(2s)
  expect tab.is_visible("Fennel, generation 2")
  tab.click("Flip through")
  wait(2s)
  expect tab.is_visible("Teasel, generation 4") and tab.is_visible("Flip through")
}
