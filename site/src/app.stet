import icons { Icon }
import widgets/dialog
import widgets/tabs
import widgets/tooltips
import ./album { Album }
import ./ending { Ending }
import ./helpers { Helpers }
import ./nursery { Nursery }
import ./planner { Planner }
import ./play
import ./record { RecordDialog }
import ./register { Register }
import ./scenes { Scenes }
import ./standing { Standing }

table Screen | label: Str {
  workshop   | "Workshop"
  album      | "Album"
  register   | "Register"
}

var screen = Screen.workshop

view Page() {
  <div class="page light">
    <header class="masthead">
      <h1>"The Robot's Slightly Worse Child"</h1>
      <Standing/>
      <tabs.Tabs
        id="screens"
        aria-label="Screens"
        items={Screen.all}
        selected={@screen}
        on.select={@screen = value}
      >
        view label(tab) { {tab.label} }
      </tabs.Tabs>
      <Tools/>
    </header>
    <main>
      <tabs.Panel id="screens">
        match @screen {
          :workshop if play.game.is_over() => <Ending on.open_album={@screen = :album}/>
          :workshop => <Workshop/>
          :album => <Album/>
          :register => <Register/>
        }
      </tabs.Panel>
    </main>
    <RecordDialog/>
    <dialog.ConfirmDialog/>
    <tooltips.Tooltips/>
  </div>
}

// The workshop is where an undone move shows, so this goes there.
fn undo() {
  @screen = :workshop
  play.undo()
}

view Tools() {
  <div class="tools">
    <button
      class="icon ghost"
      aria-label="Undo"
      data-tip="Undo"
      disabled={not play.can_undo}
      on.click={undo()}
    >
      <Icon name={icons.undo_2}/>
    </button>
    <button
      class="icon ghost"
      aria-label="New family"
      data-tip="New family"
      on.click={play.start_over()}
    >
      <Icon name={icons.sprout}/>
    </button>
  </div>
}

view Workshop() {
  <div class="play">
    <Scenes/>
    if play.is_planning { <Planner/> } else { <Helpers/> }
    <Nursery/>
  </div>
}
