import icons { Icon }
import widgets/dialog
import widgets/shortcuts { Command }
import widgets/tabs
import widgets/tooltips
import ./album { Album }
import ./diary
import ./ending { Ending }
import ./guide { Help }
import ./helpers { Helpers }
import ./look_ahead { LookAhead }
import ./nursery { Nursery }
import ./planner { Planner }
import ./play
import ./record { RecordDialog }
import ./register { Register }
import ./scenes { Scenes }
import ./sharing { BrowserCopier, Copier }
import ./standing { Standing }
import ./warnings { Warnings }

with Copier = BrowserCopier {}

// Nothing brings back what's dropped from the save, so a change that drops more than one move has
// to be asked about first. The second claim stops any code from saving in another way.
claim before play.save(shown, changed) {
  diary.loses_at_most_one_move(shown, changed) or dialog.confirm returned true
}

claim never uses Storage.set except [play.save]

table Screen | label: Str {
  workshop   | "Workshop"
  album      | "Album"
  register   | "Register"
}

type Action = go_on | undo | help

const commands: List<Command<Action>> = [
  Command { id: :go_on, label: "Build, or go to the next generation", keys: "b" },
  Command { id: :undo, label: "Undo", keys: "u" },
  Command { id: :help, label: "How to play", keys: "?" },
]

var screen = Screen.workshop
var shows_help = false
var listener = shortcuts.Listener()

fn perform(chosen: Action) {
  match chosen {
    :go_on => if @screen == :workshop { play.go_on() }
    :help => @shows_help = true
    :undo => if play.can_undo {
      // The workshop is where an undone move shows.
      @screen = :workshop
      play.undo()
    }
  }
}

fn press(key: KeyEvent) {
  // There's no Redo, so a key that's held mustn't run on through the game.
  if key.repeat { return }
  if @listener.press(key, commands) is some(chosen) { perform(chosen) }
}

view Page() {
  <div class="page light" on.keydown={press(event)}>
    <header class="masthead">
      <h1>"The Robot's Slightly Worse Child"</h1>
      <Standing/>
      <tabs.Tabs
        id="screens"
        aria-label="Screens"
        items={Screen.all}
        selected={@screen}
        on.select={@screen = value}
      >
        view label(tab) { {tab.label} }
      </tabs.Tabs>
      <Tools/>
    </header>
    <Warnings/>
    <main>
      <tabs.Panel id="screens">
        match @screen {
          :workshop if play.game.is_over() => <Ending on.open_album={@screen = :album}/>
          :workshop => <Workshop/>
          :album => <Album/>
          :register => <Register/>
        }
      </tabs.Panel>
    </main>
    if @shows_help {
      <Help commands={commands} on.close={@shows_help = false}/>
    }
    <RecordDialog/>
    <dialog.ConfirmDialog/>
    <tooltips.Tooltips/>
  </div>
}

view Tools() {
  <div class="tools">
    <Tool label="Undo" disabled={not play.can_undo} on.click={perform(:undo)}>
      <Icon name={icons.undo_2}/>
    </Tool>
    <Tool label="New family" on.click={play.start_over()}><Icon name={icons.sprout}/></Tool>
    <Tool label="How to play" on.click={perform(:help)}><Icon name={icons.circle_help}/></Tool>
  </div>
}

view Tool(label: Str, children: view(), ...button) {
  <button class="icon ghost" aria-label={label} data-tip={label} ...>children()</button>
}

view Workshop() {
  <div class="play">
    <Scenes/>
    if play.is_planning { <Planner/> } else { <Helpers/> }
    <Nursery/>
  </div>
  <LookAhead/>
}
