// How far the family has come, and how the garden is doing.
import ./game { max_blooms }
import ./garden { last_generation }
import ./play

pub view Standing() {
  live generation = play.game.generation()
  live blooms = play.game.blooms
  live after = if play.game.phase == :garden { play.game.blooms_after() } else { @blooms }
  live text = "{@blooms} of {max_blooms} blooms"

  <div class="standing">
    <div class="generation">
      <span>"Generation " <b>"{@generation}"</b> " of {last_generation}"</span>
      <progress aria-label="Generations" value={@generation} max={last_generation}></progress>
    </div>
    <svg
      class="blooms"
      viewBox="0 0 {max_blooms * 24} 34"
      role="img"
      aria-label={@text}
      data-tip="{@text}. One wilts for each chore that's left undone."
    >
      for bloom in 0..max_blooms {
        <g transform="translate({bloom * 24 + 12} 33)">
          <Bloom is_open={bloom < @blooms} is_changing={(bloom < @blooms) != (bloom < @after)}/>
        </g>
      }
    </svg>
  </div>
}

view Bloom(is_open: Bool, is_changing: Bool) {
  <g class="bloom" class.open={is_open} class.changing={is_changing}>
    <path d="M 0 0 V -20"/>
    <g transform="translate(0 -21)">
      for petal in 0..5 {
        <circle class="petal" cy="-6" r="4.6" transform="rotate({petal * 72})"/>
      }
      <circle class="middle" r="3.6"/>
    </g>
  </g>
}
