// Where the player picks a maker for each part, and sees how each maker's would come out.
import icons { Icon }
import ./bench { Bench, RestButton }
import ./choice { explain }
import ./figure
import ./garden
import ./parts { Causes, Kind }
import ./play
import ./words { measurement, signed }
import ./workshop { Maker, Objection }

pub view Planner() {
  <section class="board panel" aria-label="Makers" style.--makers={play.game.bench().size + 1}>
    <Bench>
      <h2>"Who builds each part?"</h2>
      <small>"Each figure is how far that maker's part would be from the blueprint."</small>
      <small class="legend">
        <span class="score-tag"><Icon name={icons.telescope}/>"Score"</span>
        " is the chores that the family would then reach, left alone."
      </small>
      view foot(maker) {
        if maker is :robot(robot) { <RestButton robot={robot}/> }
        <Reason maker={maker}/>
      }
    </Bench>
    for kind in Kind.all { <PartRow kind={kind}/> }
  </section>
}

view PartRow(kind: Kind) {
  live causes = play.game.shop.family.causes(play.child.origins.at(kind), kind)

  <div class="board-row part part-{kind.name}" role="radiogroup" aria-label={kind.label}>
    <div class="board-label"><b>{kind.label}</b><small>{hint(kind)}</small></div>
    for robot in play.game.bench() key robot {
      <Choice kind={kind} maker={:robot(robot)} name={play.names[robot]}/>
    }
    <Choice kind={kind} maker={:factory} name="the factory"/>
    if @causes is some(causes) {
      <Breakdown causes={causes}/>
    } else {
      <p class="board-end spare">"A spare has no error."</p>
    }
  </div>
}

fn hint(kind: Kind) -> Text {
  match kind {
    :legs | :arm =>
      "The garden suits {measurement(kind, garden.ideal(play.game.generation()).at(kind))}"
    :ruler => "+ makes every part bigger"
    :eye => "+ makes legs long, arms short"
    :body => "Only for looks"
  }
}

// A reason always takes the room of the one with the most letters, so that no choice moves.
const longest_reason = words.longest(Objection.all.map(objection => "{explain(objection)}"))

// Why a maker's choices are disabled, if any are. It's written out, since a tooltip needs a mouse.
view Reason(maker: Maker) {
  <p class="reason" data-longest={longest_reason}>
    if play.game.shop.objection_to(play.plan, maker) is some(objection) {
      <span>{explain(objection)}</span>
    }
  </p>
}

view Choice(kind: Kind, maker: Maker, name: Str) {
  live option = play.plan.with_maker(kind, maker)
  live outcome = choice.outcome(play.game, @option, kind)
  live paint = figure.paint_from(@outcome.origin)

  <label
    class="choice"
    style.--hue={@paint.hue}
    style.--chroma={@paint.chroma}
    data-tip={@outcome.remark()}
  >
    <input
      type="radio"
      name={kind.name}
      aria-label="{kind.label} by {name}"
      aria-description={@outcome.description()}
      checked={play.plan.makers.at(kind) == maker}
      disabled={@outcome.objection is not none}
      on.change={play.choose_maker(kind, maker)}
    />
    <span class="error">{@outcome.measurement()}</span>
    if @outcome.in_reach is some(chores) {
      <span class="dots">
        for at, is_reached in chores key at { <i class.reached={is_reached}></i> }
      </span>
    }
    if @outcome.score is some(score) {
      <span class="score-tag score">
        <Icon name={icons.telescope}/>
        "{score.reached}/{score.out_of}"
      </span>
    }
    if @outcome.is_happy { <span class="sparkle" aria-hidden="true">"★"</span> }
  </label>
}

view Breakdown(causes: Causes) {
  live trimmed = causes.error() - causes.total()

  <dl class="board-end breakdown">
    <div><dt>"copied"</dt><dd>{signed(causes.copied)}</dd></div>
    <div><dt>"ruler"</dt><dd>{signed(causes.ruler)}</dd></div>
    <div><dt>"eye"</dt><dd>{signed(causes.eye)}</dd></div>
    <div><dt>"wear"</dt><dd>{signed(causes.wear)}</dd></div>
    if @trimmed != 0 { <div><dt>"trim"</dt><dd>{signed(@trimmed)}</dd></div> }
  </dl>
}
