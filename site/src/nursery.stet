// The current generation's robot, and the button that moves the game on.
import ./garden { last_generation }
import ./guide { Advice }
import ./parts
import ./play
import ./record
import ./robot_picture { Portrait }
import ./words { measurement, signed }

pub view Nursery() {
  live happy = play.game.shop.family.happy_accidents(play.child)

  <aside class="nursery panel">
    <div class="stand" class.on-paper={play.is_planning}>
      <Portrait robot={play.figure_of(play.child)} label={play.childs_name}/>
      if not @happy.is_empty() {
        <p class="happy">"★ Errors cancel in its {words.part_list(@happy)}!"</p>
      }
    </div>
    <div class="about">
      <h2>
        if play.is_planning { "Planning {play.childs_name}" } else { "Meet {play.childs_name}" }
      </h2>
      if play.game.generation() < last_generation { <Outlook/> }
      if not play.is_planning {
        <p class="caption">{play.album_captions[play.game.youngest()]}</p>
        <button class="link" on.click={record.open(play.game.youngest())}>
          "Trace its errors"
        </button>
      }
    </div>
    if play.is_planning { <Advice/> }
    <button class="primary go-on" on.click={play.go_on()}>
      if play.is_planning {
        "Build {play.childs_name}"
      } else if play.game.blooms_after() == 0 or play.game.generation() == last_generation {
        "Close the garden gate"
      } else {
        "Next generation"
      }
    </button>
  </aside>
}

// Where the child's faults will take the family, beside where the garden is going.
view Outlook() {
  live later = min(play.game.generation() + 5, last_generation)
  live ideal = garden.ideal(@later)

  <p class="touch">
    "Its ruler and eye will add "
    <b>{signed(parts.touch(play.child.shape, :legs))}</b>
    " to the legs it builds, and "
    <b>{signed(parts.touch(play.child.shape, :arm))}</b>
    " to the arms."
  </p>
  <p class="outlook">
    "By generation {@later} the garden will suit legs of "
    <b>{measurement(:legs, @ideal.legs)}</b>
    " and a work arm of "
    <b>{measurement(:arm, @ideal.arm)}</b>
    "."
  </p>
}
