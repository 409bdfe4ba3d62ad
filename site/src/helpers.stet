// What came of the child's day in the garden, and which elders could take over what it left.
import ./badges { NameTag }
import ./bench { Bench }
import ./game { Refusal }
import ./garden { Level }
import ./play
import ./words

pub view Helpers() {
  live is_alone = play.game.own_chores(play.game.generation()) == Level.all.size

  <section class="board panel" aria-label="Helpers" style.--makers={play.game.bench().size + 1}>
    <Bench>
      if @is_alone {
        <h2>"The family looks on"</h2>
        <small>"{play.childs_name} needed no help."</small>
      } else {
        <h2>"Can an elder help?"</h2>
        <small>"Taking over a chore adds {game.helping_wear} to its wear."</small>
      }
    </Bench>
    for level in Level.all { <ChoreRow level={level}/> }
    <p class="tally" role="status" tabindex="-1" id="tally">{tally()}</p>
  </section>
}

fn tally() -> Text {
  change = play.game.blooms_after() - play.game.blooms
  if play.game.blooms_after() == 0 {
    return "The last bloom will wilt, and the line will end here."
  }

  if change < 0 {
    return "{(-change).with_noun("bloom")} will wilt for want of care."
  }

  if change > 0 {
    "All done without help, so a new bloom opens."
  } else {
    "All done. The garden keeps its blooms."
  }
}

view ChoreRow(level: Level) {
  live task = play.game.chore(level).task

  <div class="board-row chore-{level.name}">
    <b class="board-label">{@task.label}</b>
    if play.game.worker(play.game.generation(), level) is some(worker) {
      <p class="settled">"Done by " <NameTag robot={worker}/></p>
    } else {
      for elder in play.game.bench() key elder { <Offer level={level} elder={elder}/> }
    }
  </div>
}

view Offer(level: Level, elder: Size) {
  live name = play.names[elder]

  match play.game.excuse(level, elder) {
    none => <button
      class="offer"
      aria-label="{play.game.chore(level).task.label}: ask {@name}"
      on.click={
        play.ask(level, elder)
        Window.focus("tally")
      }
    >
      "Ask"
    </button>
    some(refusal) => <small class="offer excuse">{excuse(refusal, level, elder)}</small>
  }
}

// Offers are only for elders on the bench, and for open chores. game.has_three_excuses proves that
// such an elder is unavailable just when it's resting, and has no fourth excuse.
fn excuse(refusal: Refusal, level: Level, elder: Size) -> Text {
  match refusal {
    :out_of_reach => words.reach_text(play.game.reach(elder, level))
    :worn_out => "Too worn"
    :unavailable => "Resting"
    :wrong_time | :already_done | :bad_plan => panic("an offer is for a chore that's still open")
  }
}
