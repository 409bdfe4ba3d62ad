import test_tabs { css }
import ./visit { game_after, go_on, open_game }

with test_tabs

test "the register lists each part's error and maker, youngest first, and sorts by a part" {
  tab = open_game(1)
  tab.click("Work arm by Mabel")
  tab.click("Eye by the factory")
  go_on(tab)
  tab.click("Register")
  expect tab.texts(css("tbody button")) == ["Fennel", "Parsnip", "Mabel"]
  expect tab.texts(css(".part"))[..5]
    == ["−5% by Parsnip", "−7% by Mabel", "+6% by Parsnip", "0° by Factory", "+6% by Parsnip"]
  expect tab.texts(css("tbody td:last-child")) == ["3", "3", "0"]
  tab.click(css("th button", text: "Eye"))
  expect tab.texts(css("tbody button")) == ["Parsnip", "Mabel", "Fennel"]
}

// A breeder takes parts from the whole bench, so a maker is often not the parent.
test "the register of a whole game agrees with the family's records, in every order" {
  set_time_limit(120s)
  (tab, game) = (open_game(50, :breeder), game_after(50, :breeder))
  names = words.names(game.seed)
  var cells = List<Text>()
  for robot in game.shop.family.robots.reversed() {
    for kind in Kind.all {
      maker = if robot.origins.at(kind) is :built(by, _) { names[by] } else { "Factory" }
      cells.push("{words.measurement(kind, robot.shape.at(kind))} by {maker}")
    }
  }

  tab.click("Register")
  expect cells.size == 255 and tab.texts(css(".part")) == cells
  for column, kind in Kind.all {
    tab.click(css("th button", text: kind.label))
    errors = game.shop.family.robots.map(robot => robot.shape.at(kind)).sorted()
    expect tab.texts(css("tbody tr > :nth-child({column + 3}) .error"))
      == errors.map(error => words.measurement(kind, error))
  }
}

test "on a laptop, each part's maker can be seen in the register" {
  tab = open_game(3)
  tab.resize(1280, 800)
  tab.click("Register")
  expect not tab.overflows_horizontally(css("td:has(.part)"))
}
