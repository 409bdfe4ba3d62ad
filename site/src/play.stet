// The game that's being played. It's saved in the browser after every move.
import storage
import widgets/dialog
import ./captions
import ./diary { Diary }
import ./family { Robot }
import ./figure { Figure }
import ./foresight
import ./game { Move }
import ./garden { Level, Seed }
import ./parts { Kind }
import ./words
import ./workshop { Maker, Plan }

var first_seed = any_seed()

// The choices so far for the child that's about to be built, once the player has made any.
var draft: Plan? = none

live saved = storage.slot(
  "family",
  Diary(@first_seed),
  from_text: diary.read,
  on.outside_change: @draft = none,
)

pub live is_save_unreadable = @saved.is_unreadable
pub live game = @saved.value.replay() else panic("a diary holds only moves that were allowed")
pub live names = words.names(@game.seed)
pub live album_captions = captions.captions(@game.shop.family)
pub live is_planning = @game.phase == :workshop
pub live moves_made = @saved.value.moves.size
pub live can_undo = @moves_made > 0

pub live plan = if @draft is some(draft) and @game.shop.objection(draft) is none {
  draft
} else {
  @game.shop.parents_plan()
}

// The current generation's robot, as it is or as it would be.
pub live child = if @is_planning {
  @game.shop.preview(@plan)
} else {
  @game.robot(@game.youngest())
}

// Where the family goes from that robot, if it's left alone.
pub live ahead = foresight.foresee(@game, @plan)

pub live childs_name = @names[@game.generation()]

fn any_seed() -> Seed { Seed(Random.below(1_000_000)) }

pub fn figure_of(robot: Robot) -> Figure { figure.figure(@game.shop.family, robot) }

// The robot to show at a chore, which is whoever did it, or else the child.
pub fn robot_at(level: Level) -> Size {
  @game.worker(@game.generation(), level) else @game.generation()
}

pub fn choose_maker(kind: Kind, maker: Maker) { revise(@plan.with_maker(kind, maker)) }

pub fn toggle_rest(robot: Size) {
  revise(Plan { ..@plan, resting: if @plan.resting == robot { none } else { robot } })
}

fn revise(revised: Plan) {
  if @is_planning and @game.shop.objection(revised) is none { @draft = revised }
}

pub fn ask(level: Level, elder: Size) { make(:help(level, elder)) }

// Replaces the diary that the player was looking at. If another tab has changed it since, this tab
// only catches up, and the result is false.
fn save(shown: Diary, changed: Diary) -> ignorable Bool {
  @draft = none
  @saved.change(it => {
    if it != shown { return false }
    it = changed
    true
  })
}

fn make(move: Move) {
  var changed = copy @saved.value
  changed.record(move)
  save(@saved.value, changed)
}

// Builds the child, or leaves the garden. One button does both, so this pauses afterward, or a
// double click would skip the garden.
pub action go_on() {
  skip if running

  make(if @is_planning { :build(@plan) } else { :finish })
  await sleep(400ms)
}

// Takes back the last move. If that built a child, its plan is put back on the bench.
pub fn undo() {
  var changed = copy @saved.value
  undone = changed.undo()
  if save(@saved.value, changed) and undone is some(:build(plan)) { @draft = plan }
}

// Puts another diary in the place of the one that's showing, and asks first if that has any moves.
fn replace_if_sure(changed: Diary, question: Str, detail: Str, accept: Str = "Start over") {
  shown = copy @saved.value
  is_sure = shown.moves.is_empty()
    or await dialog.confirm(question, detail: detail, accept: accept, is_destructive: true)
  if is_sure { save(shown, changed) }
}

pub action rewind_to(generation: Int) {
  skip if running

  var changed = copy @saved.value
  changed.rewind_to(generation)
  await replace_if_sure(
    changed,
    "Go back to generation {generation}?",
    "Generations {generation} to {@game.youngest()} will be gone from the album for good.",
    accept: "Go back",
  )
}

pub action start_over() {
  skip if running

  await replace_if_sure(
    Diary(any_seed()),
    "Start a new family?",
    "This family and its album will be gone for good.",
  )
}

// Starts this family, unless it's already under way. One with no moves is started anyway, since a
// first visit's family isn't saved yet.
pub fn switch_to(seed: Seed) {
  if @game.seed == seed and @moves_made > 0 { return }

  await replace_if_sure(
    Diary(seed),
    "Start family {seed}?",
    "Your family {@game.seed} and its album will be gone for good.",
  )
}
