// Messages about what went wrong as the page opened. Each lasts until it's dismissed or a move is
// made.
import ./address
import ./play

pub table Warning | text: Str {
  lost_save       | "Your saved family couldn't be read, so a new one has started."
  bad_link        | "That link doesn't name a family."
}

// This is settled as the page opens. A bad save that arrives later isn't mentioned, since the game
// goes on.
pub var showing = Warning.all.filter(warning => match warning {
  :lost_save => play.is_save_unreadable
  :bad_link => address.has_bad_link()
})

fn dismiss(warning: Warning) {
  @showing.retain(other => other != warning)

  // A bad link stays in the address, where it can be corrected, for as long as its message does.
  if warning == :bad_link { address.drop_link() }
}

// The move may be another tab's. Undo and New family only take moves away, so they don't count.
task dismiss_at_next_move {
  run while not @showing.is_empty()

  loop {
    before = play.moves_made
    await until play.moves_made != before
    if play.moves_made > before { break }
  }

  for warning in @showing { dismiss(warning) }
}

pub view Warnings() {
  if @showing.is_empty() { return }

  <div class="warnings">
    for warning in @showing {
      <div class="alert warning" role="alert">
        <span>{warning.text}</span>
        <button class="small" on.click={dismiss(warning)}>"Dismiss"</button>
      </div>
    }
  </div>
}
