// One robot's record: who made each part, and a tree that follows its error back to the factory.
import icons { Icon }
import extra/tree_view
import widgets/dialog
import widgets/tabs
import ./badges { FactoryTag, NameTag }
import ./figure
import ./parts { Kind }
import ./play
import ./robot_picture { Portrait }
import ./tracing { Share }
import ./words { measurement, signed }

var shown: Size? = none
var kind = Kind.legs

// Whether the robot had yet to be built when its record was opened.
var is_foretold = false

// A real robot's record sees only the real family, so it can't lead on to a foretold one.
live kin = if @is_foretold and play.ahead is some(ahead) {
  ahead.family
} else {
  play.game.shop.family
}

pub fn open(generation: Size, part: Kind = :legs) {
  (@shown, @kind, @is_foretold) = (generation, part, generation > play.game.youngest())
}

// Another tab may take back the robot that's being shown, or change what was foretold.
task close_if_unbuilt {
  restart on play.game, play.plan

  if @shown is some(generation) and (@is_foretold or generation > play.game.youngest()) {
    @shown = none
  }
}

pub view RecordDialog() {
  if @shown is some(generation) and generation <= @kin.youngest() {
    <dialog.Dialog
      class="record"
      aria-label="{play.names[generation]}'s record"
      on.close={@shown = none}
    >
      <Sitter generation={generation}/>
      <div class="parts">
        <tabs.Tabs
          id="parts"
          aria-label="Parts"
          items={Kind.all}
          selected={@kind}
          on.select={@kind = value}
        >
          view label(part) {
            <span class="part-tab">
              <small>{part.label}</small>
              <b>{measurement(part, @kin.robots[generation].shape.at(part))}</b>
            </span>
          }
        </tabs.Tabs>
        <tabs.Panel id="parts">
          <Descent generation={generation}/>
          <Trail key="{generation} {@kind.name}" generation={generation}/>
        </tabs.Panel>
      </div>
      <button class="icon ghost close" aria-label="Close" on.click={@shown = none}>
        <Icon name={icons.x}/>
      </button>
    </dialog.Dialog>
  }
}

view Sitter(generation: Size) {
  live name = play.names[generation]

  <div class="sitter">
    <div class="photo" class.on-paper={@is_foretold}>
      <Portrait robot={figure.figure(@kin, @kin.robots[generation])} label={@name}/>
    </div>
    <h2>{@name}</h2>
    <small>
      if generation == 0 { "The founder" } else { "Generation {generation}" }
    </small>
    if @is_foretold {
      <p class="unbuilt">"Not built yet"</p>
    } else {
      <p>{play.album_captions[generation]}</p>
    }
    <div class="row">
      <button class="small" disabled={generation == 0} on.click={open(generation - 1, @kind)}>
        "Older"
      </button>
      <button
        class="small"
        disabled={generation == @kin.youngest()}
        on.click={open(generation + 1, @kind)}
      >
        "Younger"
      </button>
    </div>
  </div>
}

view Descent(generation: Size) {
  live line = tracing.descent(@kin, generation, @kind)
  live origin = @kin.robots[generation].origins.at(@kind)
  live bend = figure.bend(@kin, @origin, @kind)

  <p class="maker">
    "Made by "
    match @origin {
      :factory => <FactoryTag/>
      :built(by, wear) => {
        <NameTag robot={by}/> ", whose wear {if @is_foretold { "would be" } else { "was" }} {wear}"
      }
    }
  </p>
  <h3>"How it was handed down"</h3>
  <ol class="descent">
    <li><FactoryTag/></li>
    for owner in @line.reversed() key owner {
      <li><NameTag robot={owner}/> " {signed(@kin.robots[owner].shape.at(@kind))}"</li>
    }
  </ol>
  if @bend != 0 {
    <small class="bend">
      "Its makers' crooked eyes have also bent it by {@bend.abs()}°, which only changes its looks."
    </small>
  }
}

view Trail(generation: Size) {
  var open_ids = List<Text>()
  live items = branches("", generation, @kind, @open_ids)

  // An id has one digit for each level of the tree.
  live deepest = @open_ids.map(id => id.size).max() else 1

  <h3>"Where the error came from"</h3>
  if @items.is_empty() {
    <p class="muted">"There's no error to trace."</p>
  } else {
    <tree_view.Tree
      class="trail"
      style.--deepest={@deepest}
      items={@items}
      label="Sources of the error"
      open={@open_ids}
      on.open={@open_ids = value}
    />
  }
}

// The whole tree triples with each generation, so only its open branches are worked out.
fn branches(
  parent_id: Str,
  generation: Size,
  part: Kind,
  open_ids: [Text],
) -> List<tree_view.Item> {
  var items = List<tree_view.Item>()
  for at, share in tracing.shares(@kin, generation, part) {
    var item = tree_view.Item {
      id: "{parent_id}{at}",
      label: "{signed(share.amount)} {describe(share, part)}",
    }

    if share.older_part(part) is some((older, older_part)) {
      item.label += " ({measurement(older_part, @kin.robots[older].shape.at(older_part))})"
      item.is_branch = true
      if open_ids.has(item.id) {
        item.children = branches(item.id, older, older_part, open_ids)
      }
    }

    items.push(item)
  }

  items
}

fn describe(share: Share, part: Kind) -> Text {
  match share.source {
    :copied(builder) => "copied from {play.names[builder]}'s {part.label.lower_ascii()}"
    :ruler(builder) => "measured with {play.names[builder]}'s ruler arm"
    :eye(builder) => "judged by {play.names[builder]}'s eye"
    :wear(builder) => "from {play.names[builder]}'s worn joints"
    :trimmed => "trimmed to fit the workbench"
    :factory_flaw => "as it came from the factory"
  }
}
