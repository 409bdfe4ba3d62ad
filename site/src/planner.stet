// Where the player picks a maker for each part, and sees how each maker's would come out.
import icons { Icon }
import ./bench { Bench }
import ./figure
import ./foresight
import ./garden { Level }
import ./parts { Causes, Kind }
import ./play
import ./words { measurement, signed }
import ./workshop { Maker, Objection }

pub view Planner() {
  <section class="board panel" aria-label="Makers" style.--makers={play.game.bench().size + 1}>
    <Bench>
      <h2>"Who builds each part?"</h2>
      <small>"Each figure is how far that maker's part would be from the blueprint."</small>
      <small class="legend">
        <span class="score-tag"><Icon name={icons.telescope}/>"Score"</span>
        " is the chores that the family would then reach, left alone."
      </small>
      view foot(maker) { <Reason maker={maker}/> }
    </Bench>
    for kind in Kind.all { <PartRow kind={kind}/> }
  </section>
}

view PartRow(kind: Kind) {
  live causes = play.game.shop.family.causes(play.child.origins.at(kind), kind)

  <div class="board-row part part-{kind.name}" role="radiogroup" aria-label={kind.label}>
    <div class="board-label"><b>{kind.label}</b><small>{hint(kind)}</small></div>
    for robot in play.game.bench() key robot {
      <Choice kind={kind} maker={:robot(robot)} name={play.names[robot]}/>
    }
    <Choice kind={kind} maker={:factory} name="the factory"/>
    if @causes is some(causes) {
      <Breakdown causes={causes}/>
    } else {
      <p class="board-end spare">"A spare has no error."</p>
    }
  </div>
}

fn hint(kind: Kind) -> Text {
  match kind {
    :legs | :arm =>
      "The garden suits {measurement(kind, garden.ideal(play.game.generation()).at(kind))}"
    :ruler => "+ makes every part bigger"
    :eye => "+ makes legs long, arms short"
    :body => "Only for looks"
  }
}

table explain(objection: Objection) -> Str {
  :off_the_bench => "Retired"
  :resting       => "Resting"
  :worn_out      => "Too worn for another part"
  :no_spares     => "No spares left"
}

// Why a maker's choices are disabled, if any are. It's written out, since a tooltip needs a mouse.
view Reason(maker: Maker) {
  <p class="reason" data-longest={explain(:worn_out)}>
    if play.game.shop.objection_to(play.plan, maker) is some(objection) {
      <span>{explain(objection)}</span>
    }
  </p>
}

view Choice(kind: Kind, maker: Maker, name: Str) {
  live option = play.plan.with_maker(kind, maker)
  live objection = play.game.shop.objection(@option)
  live child = play.game.shop.preview(@option)
  live error = measurement(kind, @child.shape.at(kind))
  live is_happy = play.game.shop.family.happy_accidents(@child).has(kind)
  live paint = figure.paint_from(@child.origins.at(kind))
  live in_reach = Level.all.map(level => play.game.would_reach(@option, level))
  live is_limb = kind is :legs | :arm
  live ahead = if kind == :body { none } else { foresight.foresee(play.game, @option) }
  live score = @ahead.map(it => "Scores {it.score()} of {it.full_score()}. ") else ""
  live remark = if @objection is some(objection) {
    some("{explain(objection)}")
  } else if @is_happy {
    some("Its errors cancel!")
  } else if @is_limb {
    some("Reaches {@in_reach.count(it => it)} of the 3 chores")
  } else {
    none
  }

  <label class="choice" style.--hue={@paint.hue} style.--chroma={@paint.chroma} data-tip={@remark}>
    <input
      type="radio"
      name={kind.name}
      aria-label="{kind.label} by {name}"
      aria-description="{@error}. {@score}{@remark else ""}"
      checked={play.plan.makers.at(kind) == maker}
      disabled={@objection is not none}
      on.change={play.choose_maker(kind, maker)}
    />
    <span class="error">{@error}</span>
    if @is_limb {
      <span class="dots">
        for at, is_reached in @in_reach key at { <i class.reached={is_reached}></i> }
      </span>
    }
    if @ahead is some(ahead) {
      <span class="score-tag score">
        <Icon name={icons.telescope}/>
        "{ahead.score()}/{ahead.full_score()}"
      </span>
    }
    if @is_happy { <span class="sparkle" aria-hidden="true">"★"</span> }
  </label>
}

view Breakdown(causes: Causes) {
  live trimmed = causes.error() - causes.total()

  <dl class="board-end breakdown">
    <div><dt>"copied"</dt><dd>{signed(causes.copied)}</dd></div>
    <div><dt>"ruler"</dt><dd>{signed(causes.ruler)}</dd></div>
    <div><dt>"eye"</dt><dd>{signed(causes.eye)}</dd></div>
    <div><dt>"wear"</dt><dd>{signed(causes.wear)}</dd></div>
    if @trimmed != 0 { <div><dt>"trim"</dt><dd>{signed(@trimmed)}</dd></div> }
  </dl>
}
