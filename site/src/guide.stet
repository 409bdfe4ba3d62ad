// What the page says to teach the game: a tip for each early generation, and the rules in full.
import widgets/dialog
import widgets/shortcuts
import ./game { helping_wear, max_blooms }
import ./garden
import ./parts { max_wear }
import ./play
import ./workshop { bench_size, starting_spares }

// Chapters are announced this many generations ahead, since a family is slow to change course.
const notice = 4

fn advice(generation: Int) -> (Text, Text) {
  founder = play.names[0]
  chapter = garden.chapter_of(generation)
  coming = garden.chapter_of(generation + notice)
  match generation {
    1 => (
      "{founder} is wearing out",
      "It will measure itself and build a child, faults and all. Keep the family able to do its three chores for fifty generations.",
    )
    2 => (
      "Choose the makers",
      "Any ancestor on the bench can make a part, but each part adds to its wear. Try resting {founder} now, to build well next time.",
    )
    3 => (
      "Mind the ruler and eye",
      "Their errors snowball, though a slightly long ruler makes up for wear. The look ahead scores the chores that four generations would reach, left alone. Each choice shows the score it would give.",
    )
    4 => (
      "Stay inside the ring",
      "A hand reaches only the pale ring. The dots beside each limb count the chores that it would reach.",
    )
    5 => (
      "Colors show the maker",
      "A name tag has the color of the parts that its robot makes, so it often matches the next robot's body, and not its own.",
    )
    _ if coming != chapter => ("Coming soon: {coming.title}", garden.forecast(coming))
    else => (chapter.title, garden.forecast(chapter))
  }
}

pub view Advice() {
  live (title, text) = advice(play.game.generation())

  <p class="advice"><b>{@title}</b> <span>{@text}</span></p>
}

pub view Help<T: Copy + Equal + Owned>(commands: [shortcuts.Command<T>], on.close) {
  <dialog.Dialog class="help" aria-label="How to play" on.close={on.close()}>
    <h2 tabindex="-1" autofocus>"How to play"</h2>
    <p>
      "Each generation, choose who makes each of a new robot's five parts. Then it tries three chores. Last for fifty generations, and you've won."
    </p>
    <h3>"Where errors come from"</h3>
    <p>"Nothing is left to chance. A part's error is the sum of four things about its maker."</p>
    <ul>
      <li><b>"Copied. "</b>"The maker measures its own part, and copies that part's error."</li>
      <li><b>"Ruler. "</b>"Half of its ruler arm's error is added to everything."</li>
      <li>
        <b>"Eye. "</b>
        "Half of its eye's tilt is added to legs and eyes, and taken from arms and bodies."
      </li>
      <li><b>"Wear. "</b>"Each notch of wear takes one off."</li>
    </ul>
    <p>
      "Halves round toward zero, and the workbench trims any error to {parts.max_error}. When large errors cancel exactly, that's a happy accident ★, and it goes in the album."
    </p>
    <h3>"Colors"</h3>
    <p>
      "Every robot paints the parts that it makes in its own color, and its name tag has that color too. So on the bench a tag often matches the next robot's body, and not its own. Factory parts are bare steel."
    </p>
    <h3>"Wear, rest and spares"</h3>
    <p>
      "The last {bench_size} robots can build. Each part or chore adds a notch of wear, and nobody works past {max_wear}. One robot a generation can rest, which takes all its wear away, but it can't build or help meanwhile. You have {starting_spares} perfect spares for the whole game."
    </p>
    <p>
      "A robot that's marked "
      <b>"Retiring"</b>
      " is in the last generation that it can work for, so a rest would be wasted. One that's marked "
      <b>"Building"</b>
      " has a part in your plan, so give its parts to others if you want it to rest."
    </p>
    <h3>"Chores and blooms"</h3>
    <p>
      "A robot accepts a chore only if the work lies in the ring that its hand can reach. An elder can take one over, for {helping_wear} notches of wear. Each chore left undone wilts one of your {max_blooms} blooms, and a child who does all three alone brings one back. If the last bloom wilts, even in the fiftieth garden, the game is lost."
    </p>
    <p>
      "The garden changes as the years go by, and a perfect robot won't suit it for long. Breed the faults that you need."
    </p>
    <h3>"The look ahead"</h3>
    <p>
      "Under the board are this child and the next three, as they'd be if you left the family alone: each parent builds every part, nobody rests, and no spare or elder is used. It's exactly what would happen, and it ends early at generation 50 or with the last bloom. Open a robot there to trace its errors. Looking changes nothing."
    </p>
    <p>
      "The "
      <b>"score"</b>
      " counts the chores that those robots would reach with their own limbs, out of 12, or fewer from generation 48. An elder's help adds nothing, and a robot that's never born reaches none. Each choice for legs, work arm, ruler arm and eye shows, beside a telescope, the score that your plan would have with that one change. The dots speak only of this child."
    </p>
    <h3>"Links"</h3>
    <p>
      "Press "
      <b>"Copy link"</b>
      " in the album or at the end of a game, and a friend who opens that link starts from generation 1 with the same founder, names and chores."
    </p>
    <h3 class="wide-only">"Keys"</h3>
    <shortcuts.Sheet class="wide-only" commands={commands}/>
    <button class="primary" on.click={on.close()}>"Back to the robots"</button>
  </dialog.Dialog>
}
