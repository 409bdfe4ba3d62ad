// Where the family is heading: a summary beside the bench, and a card for each generation.
import icons { Icon }
import ./figure
import ./foresight { Foresight, Prospect }
import ./game { Phase }
import ./garden { Level }
import ./parts { Kind }
import ./play
import ./record
import ./robot_picture { Portrait }
import ./words

fn score_sentence(score: Int, out_of: Int) -> Text { "Left alone: {score} of {out_of} chores." }

// The sentences after the score, each with a space before it. `last` is the last generation that's
// foretold.
fn later_sentences(first_miss: Size?, phase: Phase, last: Size) -> Text {
  miss = first_miss.map(generation => " First miss in generation {generation}.") else ""
  match phase {
    :wilted => "{miss} The last bloom wilts in generation {last}."
    :flourished => "{miss} The line lasts."
    :workshop | :garden => miss
  }
}

// The summary always takes the room of its longest form, so that no choice moves. That has a miss,
// and two digits in each number.
const longest_summary =
  score_sentence(10, 12) + words.longest(Phase.all.map(phase => later_sentences(48, phase, 48)))

pub view Summary() {
  ahead = play.ahead else return

  <div class="board-end summary" class.troubled={ahead.first_miss() is not none}>
    <p role="status" data-longest={longest_summary}>
      <span>
        <b>{score_sentence(ahead.score(), ahead.full_score())}</b>
        {later_sentences(ahead.first_miss(), ahead.phase, ahead.family.youngest())}
      </span>
    </p>
    <button class="link" on.click={Window.focus("look-ahead")}>
      <Icon name={icons.telescope}/>
      "Look ahead"
    </button>
  </div>
}

pub view LookAhead() {
  ahead = play.ahead else return

  <section class="look-ahead panel" id="look-ahead" tabindex="-1" aria-label="The look ahead">
    <header>
      <h2>"If the family is left alone"</h2>
      <small>"Each parent builds every part. Open a robot to trace its errors."</small>
    </header>
    <div class="prospects">
      for at, prospect in ahead.prospects key at { <Card ahead={ahead} prospect={prospect}/> }

      // These keep the page's height, or a worse plan could scroll the choices under the pointer.
      for _ in ahead.prospects.size..ahead.generations { <p class="never-born">"Never born"</p> }
    </div>
  </section>
}

view Card(ahead: Foresight, prospect: Prospect) {
  live name = play.names[prospect.generation]
  live robot = ahead.family.robots[prospect.generation]
  live is_built = prospect.generation <= play.game.youngest()

  <article class="prospect" class.troubled={prospect.has_miss()} aria-label={@name}>
    <header>
      <h3>{@name}</h3>
      <small>"Generation {prospect.generation}"</small>
    </header>
    <div class="likeness" class.on-paper={not @is_built}>
      <button
        class="plain"
        aria-label="{@name}'s record"
        on.click={record.open(prospect.generation)}
      >
        <Portrait
          robot={figure.figure(ahead.family, @robot)}
          label={@name}
          mood={if prospect.has_miss() { :worried } else { :cheerful }}
        />
      </button>
      <small>
        if @is_built { "Built" } else { "Not built yet" }
      </small>
    </div>
    <dl class="errors">
      for kind in Kind.all {
        <div><dt>{kind.label}</dt><dd>{words.measurement(kind, @robot.shape.at(kind))}</dd></div>
      }
    </dl>
    <ul class="tasks">
      for level in Level.all {
        verdict = prospect.verdicts[Int(level)]
        <li class.miss={verdict != :within}>
          <Icon name={if verdict == :within { icons.check } else { icons.x }}/>
          <span>{garden.chore(play.game.seed, prospect.generation, level).task.label}</span>
          <b>{words.reach_text(verdict)}</b>
        </li>
      }
    </ul>
    <p class="blooms-left" class.miss={prospect.blooms == 0}>
      <Icon name={icons.flower}/>
      "{prospect.blooms.with_noun("bloom")} left"
    </p>
  </article>
}
