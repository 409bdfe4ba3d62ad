// The three chores, each with a robot reaching for it.
import icons { Icon }
import ./figure { Figure, Spot }
import ./garden { Level }
import ./play
import ./reach { Point }
import ./robot_picture { Robot }
import ./scenery { Backdrop, Work }
import ./words

pub view Scenes() {
  <section class="scenes" aria-label="Chores">
    for level in Level.all { <Scene level={level}/> }
  </section>
}

view Scene(level: Level) {
  live chore = play.game.chore(level)
  live is_done = play.game.worker(play.game.generation(), level) is not none
  live generation = play.robot_at(level)
  live robot = if @generation == play.game.generation() {
    play.child
  } else {
    play.game.robot(@generation)
  }

  live drawn = play.figure_of(@robot)
  live verdict = reach.reach(@robot.shape, @chore.work)
  live is_within = @verdict == :within
  live frame = @drawn.frame_for(@chore.work)

  <figure
    class="scene scene-{level.name} panel"
    class.missed={not @is_within}
    class.done={@is_done}
  >
    <svg
      viewBox="{@frame.left} {@frame.top} {@frame.width} {@frame.height}"
      preserveAspectRatio="xMidYMax meet"
      aria-hidden="true"
    >
      <Backdrop chapter={garden.chapter_of(play.game.generation())} stretch={Int(level)}/>
      if not @is_done { <ReachRing robot={@drawn}/> }
      <Work chore={@chore}/>
      if not @is_within { <Loop work={@chore.work}/> }

      // The robot goes in front of the work and the loop, so that they never hide its hand.
      <g key={@generation} class.arriving={not play.is_planning}>
        <Robot
          robot={@drawn}
          pose={@drawn.pose_for(@chore.work)}
          mood={if @is_within { :cheerful } else { :worried }}
        />
      </g>
      <g transform="translate({@chore.work.x} {-@chore.work.y})">
        if @is_done { <Sparkles/> } else { <circle class="mark" r="11"/> }
      </g>
      if not @is_within { <Cross at={@drawn.cross_for(@chore.work)}/> }
    </svg>
    <figcaption>
      <b>{@chore.task.label}</b>
      <span class="verdict">
        <Icon name={if @is_within { icons.check } else { icons.x }}/>
        if play.is_planning {
          {words.reach_text(@verdict)}
        } else if @is_done {
          "Done by {play.names[@generation]}"
        } else {
          "{play.names[@generation]} declines: {words.reach_text(@verdict)}"
        }
      </span>
    </figcaption>
  </figure>
}

// Everywhere that the hand can get to.
view ReachRing(robot: Figure) {
  <g class="ring" transform="translate(0 {robot.shoulder_y()})">
    <circle
      class="band"
      r={(robot.arm() + robot.folded_arm()) / 2.0}
      stroke-width={robot.arm() - robot.folded_arm()}
    />
    <circle class="edge" r={robot.arm()}/>
    <circle class="edge" r={robot.folded_arm()}/>
  </g>
}

// A gap of a few millimeters is too small to see, so every miss gets the same bold loop and cross.
view Loop(work: Point) {
  <g class="loop" transform="translate({work.x} {-work.y})">
    <circle class="halo" r="125"/>
    <circle r="125"/>
  </g>
}

view Cross(at: Spot) {
  <g class="cross" transform="translate({at.x} {at.y})">
    <circle r={figure.cross_radius - 4.0}/>
    <path d="M -26 -26 L 26 26 M -26 26 L 26 -26"/>
  </g>
}

view Sparkles() {
  <g class="sparkles">
    for ray in 0..8 {
      <path d="M 0 -112 v -36" transform="rotate({ray * 45 + 22})"/>
    }
  </g>
}
