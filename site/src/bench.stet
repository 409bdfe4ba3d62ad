// The row of ancestors who are still at work, which heads the columns of choices below it.
import icons { Icon }
import ./badges { FactoryTag, NameTag }
import ./game { Game }
import ./look_ahead { Summary }
import ./parts { max_wear }
import ./play
import ./record
import ./robot_picture { Portrait }
import ./words
import ./workshop { Maker, Plan, Workshop }

data Condition { resting: Size?, wear: List<Int>, spares: Int }

// The workshop shows the bench as the plan would leave it, and the garden shows it as it is.
live shown = if play.is_planning { planned(play.game.shop, play.plan) } else { actual(play.game) }

fn planned(shop: Workshop, plan: Plan) -> Condition {
  Condition {
    resting: plan.resting,
    wear: List.filled_by(shop.wear.size, robot => shop.wear_after(plan, robot)),
    spares: shop.spares - plan.jobs_for(:factory),
  }
}

fn actual(game: Game) -> Condition {
  Condition {
    resting: game.resting,
    wear: game.shop.wear.map(wear => Int(wear)),
    spares: game.shop.spares,
  }
}

// `foot` is drawn at the bottom of each maker's place.
pub view Bench(children: view(), foot: view(Maker)) {
  <div class="board-row bench">
    <div class="board-label">children()</div>
    for robot in play.game.bench() key robot {
      <Ancestor robot={robot}>foot(:robot(robot))</Ancestor>
    }
    <Spares>foot(:factory)</Spares>
    <Summary/>
  </div>
}

view Ancestor(robot: Size, children: view()) {
  live name = play.names[robot]
  live built = play.game.robot(robot)

  <div class="ancestor" data-generation={robot}>
    <button class="plain sitting" aria-label="{@name}'s record" on.click={record.open(robot)}>
      <Portrait
        robot={play.figure_of(@built)}
        label={@name}
        mood={if @shown.resting == robot { :asleep } else { :cheerful }}
      />
    </button>
    <NameTag robot={robot}/>
    <small class="faults">
      <span data-tip="{@name}'s ruler arm">
        <Icon name={icons.ruler}/>
        {words.measurement(:ruler, @built.shape.ruler)}
      </span>
      <span data-tip="{@name}'s eye">
        <Icon name={icons.eye}/>
        {words.measurement(:eye, @built.shape.eye)}
      </span>
    </small>
    <WearMeter robot={robot}/>
    children()
  </div>
}

// Shows the wear that a robot has, and what the plan would add or take away.
view WearMeter(robot: Size) {
  live now: Int = play.game.shop.wear[robot]
  live after = @shown.wear[robot]
  live text = "Wear {@now} of {max_wear}" + if @after == @now { "" } else { ", going to {@after}" }

  <div class="wear" role="img" aria-label={@text} data-tip={@text}>
    for notch in 0..max_wear {
      <i
        class.worn={notch < @now}
        class.coming={@now <= notch < @after}
        class.going={@after <= notch < @now}
      ></i>
    }
  </div>
}

pub view RestButton(robot: Size) {
  live is_resting = play.plan.resting == robot
  live verb = if @is_resting { "Wake" } else { "Rest" }
  live is_busy = play.plan.jobs_for(:robot(robot)) > 0

  if not workshop.is_on_bench(robot, play.game.generation() + 1) {
    <small class="note" data-tip="This is the last generation that it can work for.">
      "Retiring"
    </small>
  } else if @is_busy {
    <small class="note" data-tip="Give its parts to others if you want it to rest.">
      "Building"
    </small>
  } else if play.game.shop.wear[robot] == 0 {
    <small class="note">"Fresh"</small>
  } else {
    <button
      class="small rest"
      class.asleep={@is_resting}
      aria-label="{@verb} {play.names[robot]}"
      data-tip="One robot a generation can rest. It loses all its wear, but does no work."
      on.click={play.toggle_rest(robot)}
    >
      {@verb}
    </button>
  }
}

view Spares(children: view()) {
  <div class="ancestor spares">
    <svg viewBox="0 0 100 100" aria-hidden="true">
      for spare in 0..@shown.spares {
        <circle class="cog" cx={26 + spare * 12} cy={52 - spare % 2 * 9} r="10"/>
      }
      <path
        class="crate"
        d="M 12 56 h 76 v 39 h -76 z M 12 69 h 76 M 12 82 h 76 M 23 56 v 39 M 77 56 v 39"
      />
    </svg>
    <FactoryTag/>
    <small class="spares-left">"{@shown.spares.with_noun("spare")} left"</small>
    children()
  </div>
}
