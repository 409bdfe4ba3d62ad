// The garden's drawings, in millimeters, with the ground at y = 0.
import ./garden { Chapter, Chore, Task }

// One long backdrop for each chapter, of which each scene shows a different stretch.
pub view Backdrop(chapter: Chapter, stretch: Int) {
  <g class="backdrop {chapter.name}" transform="translate({-1400 * stretch} 0)">
    <rect class="sky" x="-2000" y="-2500" width="7000" height="2700"/>
    <circle class="sun" cx="1930" cy="-800" r="85"/>
    <path
      class="hills"
      d={"M -2000 200 V -240 q 250 -150 500 0" + " t 500 0".repeat(13) + " V 200"}
    />
    for step in 0..10 {
      <g transform="translate({step * 520 - 1010} 0)"><Landmark chapter={chapter} step={step}/></g>
    }
    <rect class="ground" x="-2000" y="-6" width="7000" height="400"/>
  </g>
}

view Landmark(chapter: Chapter, step: Int) {
  live high = -640 - step * 130 % 290

  if chapter == :evening {
    <path class="stars" d="M 0 {@high} h 1 m 170 150 h 1 m 130 -240 h 1 m 90 330 h 1"/>
  } else if step % 2 == 1 {
    <path class="cloud" d="M 0 {@high} h 190 m -130 -38 h 70"/>
  }

  match chapter {
    :kitchen => <path
      class="fence"
      d={"M 0 -120 h 520 M 0 0" + " m 104 0 v -180 m 0 180".repeat(5)}
    />
    :orchard | :evening => {
      <path class="far-trunk" d="M 0 0 v -330"/>
      <circle class="far-tree" cy={-400 - step % 3 * 40} r="150"/>
    }
    :pond => {
      <rect class="water" y="-130" width="521" height="130"/>
      <path class="ripple" d="M 60 -85 h 110 m 130 40 h 90"/>
    }
    :rockery => <path
      class="far-rock"
      d="M 0 0 l 50 {-150 - step % 3 * 50} l 130 -40 l 110 120 l 30 150 z"
    />
  }
}

// The thing to be worked on, centered on the very point that the hand has to reach.
pub view Work(chore: Chore) {
  live place = "translate({chore.work.x} {-chore.work.y})"

  <g class="outlined" transform={@place}><Support task={chore.task} height={chore.work.y}/></g>
  <g class="outlined work" transform={@place}>
    <g class.enlarged={chore.task != :sunflower}><Subject task={chore.task}/></g>
  </g>
}

view Support(task: Task, height: Int) {
  match task {
    :apple | :feeder | :lantern => {
      <path class="trunk" d="M 250 {height} V -60 q 0 -80 -90 -84 H -40"/>
      <path class="bare" d="M 0 -136 V -30"/>
      <path
        class="green"
        d="M 60 -165 a 75 75 0 0 1 70 -100 a 95 95 0 0 1 180 -10 a 85 85 0 0 1 10 165 a 150 110 0 0 1 -260 -55"
      />
    }
    :sunflower | :tomato | :rose | :cattail => {
      <path class="stem" d="M 0 0 Q 70 {height / 3} 40 {height}"/>
      for at in [45, 72] {
        <path class="green" d="M 46 {height * at / 100} q 30 -90 120 -70 q -20 80 -120 70"/>
      }
      <path class="green" d="M 44 {height * 60 / 100} q -30 -80 -105 -60 q 15 70 105 60"/>
    }
    :strawberry | :cactus => {
      <path class="clay" d="M -66 60 L -48 {height + 4} H 48 L 66 60 z"/>
      <rect class="clay" x="-78" y="38" width="156" height="34" rx="8"/>
    }
    :mushroom => <path class="wood" d="M -62 42 H 62 L 84 {height + 4} H -84 z"/>
    :frog | :snail => <path
      class="stone"
      d="M -100 {height + 4} L -78 60 q 4 -20 28 -20 H 56 q 24 0 28 20 L 104 {height + 4} z"
    />
  }
}

view Subject(task: Task) {
  match task {
    :sunflower => {
      for petal in 0..10 {
        <ellipse class="yellow" cy="-62" rx="20" ry="34" transform="rotate({petal * 36})"/>
      }
      <circle class="wood" r="40"/>
    }
    :feeder => {
      <path class="cream" d="M -42 -24 h 84 v 76 h -84 z"/>
      <path class="red" d="M -66 -20 L 0 -72 L 66 -20 z"/>
      <circle class="ink" cy="12" r="12"/>
    }
    :apple => {
      <path class="red" d="M 0 -32 C 70 -70 70 60 0 48 C -70 60 -70 -70 0 -32"/>
      <path class="green" d="M 0 -44 q 14 -42 56 -30 q -12 38 -56 30"/>
    }
    :lantern => {
      <circle class="glow" r="110"/>
      <rect class="yellow" x="-38" y="-40" width="76" height="92" rx="22"/>
      <path class="bare" d="M -26 -46 h 52 M -26 58 h 52 M 0 -10 v 30"/>
    }
    :tomato => {
      <ellipse class="red" rx="54" ry="46"/>
      <path
        class="green"
        d="M 0 -62 l 12 14 l 26 2 l -20 14 l -18 14 l -18 -14 l -20 -14 l 26 -2 z"
      />
    }
    :rose => {
      for petal in 0..5 {
        <circle class="pink" cy="-32" r="28" transform="rotate({petal * 72})"/>
      }
      <circle class="pink" r="30"/>
      <path class="bare" d="M -2 2 a 6 6 0 1 1 12 0 a 14 14 0 0 1 -22 8"/>
    }
    :cattail => <path
      class="wood"
      transform="rotate(-18)"
      d="M 0 -110 v 36 a 24 24 0 0 1 24 24 v 80 a 24 24 0 0 1 -48 0 v -80 a 24 24 0 0 1 24 -24"
    />
    :cactus => {
      <path class="green" d="M -44 38 V -24 a 44 44 0 0 1 88 0 V 38 z"/>
      <path
        class="bare"
        d="M -14 -36 v 58 M 14 -36 v 58 M -44 -20 h -16 M 44 -4 h 16 M 36 -52 l 12 -10"
      />
      <circle class="pink" cy="-74" r="16"/>
    }
    :strawberry => {
      <path class="red" d="M 0 44 C -64 10 -56 -44 0 -38 C 56 -44 64 10 0 44"/>
      <path class="green" d="M 0 -30 l -42 -22 l 30 -2 l 12 -22 l 12 22 l 30 2 z"/>
      <path class="spots" d="M -18 -8 h 1 M 18 -8 h 1 M 0 16 h 1"/>
    }
    :mushroom => {
      <rect class="cream" x="-18" y="-4" width="36" height="46" rx="8"/>
      <path class="red" d="M -66 4 a 66 62 0 0 1 132 0 z"/>
      <path class="spots" d="M -30 -18 h 1 M 4 -38 h 1 M 30 -16 h 1"/>
    }
    :frog => {
      <path
        class="green"
        d="M -58 40 q -10 -50 14 -64 a 20 20 0 1 1 36 -8 h 16 a 20 20 0 1 1 36 8 q 24 14 14 64 z"
      />
      <path class="bare" d="M -27 -40 h 1 M 27 -40 h 1 M -26 2 q 26 22 52 0"/>
    }
    :snail => {
      <path
        class="cream"
        d="M 72 40 H -48 q -26 -4 -24 -56 q 26 -14 30 26 z M -68 -20 l -10 -26 M -56 -20 l 6 -28"
      />
      <circle class="clay" cx="12" cy="-6" r="42"/>
      <path class="bare" d="M 10 -4 a 8 8 0 1 1 14 0 a 19 19 0 0 1 -34 -6"/>
    }
  }
}
