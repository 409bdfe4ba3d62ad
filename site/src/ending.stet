// The end of a game: a photograph of the whole family, and how it did.
import ./figure
import ./garden { Level }
import ./play
import ./robot_picture { Robot }
import ./scenery { Backdrop }
import ./sharing { Sharing }
import ./warnings
import ./workshop { starting_spares }

// Trouble starts well before it shows, so a retry goes back at least this far, to a chapter's
// start.
const least_rewind = 5

pub view Ending(on.open_album) {
  live last = play.game.youngest()
  live is_won = play.game.phase == :flourished
  live retry_from = garden.chapter_of(@last - least_rewind).first_generation()

  <section class="ending panel">
    <GroupPhoto/>
    <div class="epilogue">
      <h2>
        if @is_won { "Fifty generations, and still useful" } else { "The garden has gone to seed" }
      </h2>
      <p>
        if @is_won {
          "{play.names[0]} wouldn't recognize {play.names[@last]}, but would be proud all the same."
        } else {
          "The last bloom wilted in generation {@last}. {play.names[@last]} did its best with what it was given."
        }
      </p>
      <dl class="stats">
        <div>
          <dt>"Chores done unaided"</dt>
          <dd>
            "{play.game.deeds.count(deed => deed.worker == deed.generation)} of {@last * Level.all.size}"
          </dd>
        </div>
        <div>
          <dt>"Taken over by elders"</dt>
          <dd>"{play.game.deeds.count(deed => deed.worker != deed.generation)}"</dd>
        </div>
        <div>
          <dt>"Happy accidents"</dt>
          <dd>"{play.game.shop.family.happy_parts()}"</dd>
        </div>
        <div>
          <dt>"Spares used"</dt>
          <dd>"{starting_spares - play.game.shop.spares} of {starting_spares}"</dd>
        </div>
      </dl>
      <div class="row">
        // Taking the focus would scroll the message about a bad link out of sight.
        <button
          class.primary={@is_won}
          autofocus={not warnings.showing.has(:bad_link)}
          on.click={on.open_album()}
        >
          "Open the album"
        </button>
        if not @is_won {
          <button class="primary" on.click={play.rewind_to(@retry_from)}>
            "Try again from generation {@retry_from}"
          </button>
        }
        <button on.click={play.start_over()}>"Start a new family"</button>
      </div>
      <Sharing/>
    </div>
  </section>
}

const robots_a_row = 17
const row_depth = 980

// The oldest stand at the back, and each row stands between those of the row behind.
view GroupPhoto() {
  live robots = play.game.shop.family.robots
  live rows = @robots.size.ceil_div(robots_a_row)
  live columns = @robots.size.ceil_div(@rows)
  live width = max(4600, @columns * 600 + 900)
  live height = 1550 + (@rows - 1) * row_depth

  <svg
    class="group {garden.chapter_of(play.game.youngest()).name}"
    viewBox="0 -1380 {@width} {@height}"
    role="img"
    aria-label="The whole family"
  >
    <rect class="lawn" y="-60" width={@width} height={@height}/>
    <g transform="translate(1900 -60) scale(1.9)">
      <Backdrop chapter={garden.chapter_of(play.game.youngest())} stretch={0}/>
    </g>
    for generation, robot in @robots key generation {
      (row, column) = (generation / @columns, generation % @columns)
      x = (@width - @columns * 600) / 2 + column * 600 + 260 + row % 2 * 300
      <g transform="translate({x} {row * row_depth + 40})">
        <Robot
          robot={play.figure_of(robot)}
          pose={figure.waving}
          mood={if play.game.phase == :wilted { :worried } else { :cheerful }}
        />
      </g>
    }
  </svg>
}
