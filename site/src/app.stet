import ./figure
import ./game { Game }
import ./robot_picture { Portrait }

// A family in which every parent builds the whole of its child.
fn unattended() -> Game {
  var game = Game(0)
  while not game.is_over() {
    game.play(
      if game.phase == :workshop { :build(game.shop.parents_plan()) } else { :finish }
    ) catch _ {
      break
    }
  }

  game
}

view Page() {
  live family = unattended().shop.family

  <main class="light columns">
    for generation, robot in @family.robots key generation {
      <Portrait robot={figure.figure(@family, robot)} label="Generation {generation}"/>
    }
  </main>
}
