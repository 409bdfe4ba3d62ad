// The family album: a flip book of the whole line, and a photograph of each robot.
import ./chart { Chart }
import ./garden { Chapter }
import ./parts { Kind }
import ./play
import ./record
import ./robot_picture { Portrait }
import ./sharing { Sharing }
import ./words

fn happy_accidents(generation: Size) -> List<Kind> {
  play.game.shop.family.happy_accidents(play.game.robot(generation))
}

pub view Album() {
  var is_happy_only = false
  live everyone = List.filled_by(play.game.youngest() + 1, generation => Size(generation))
  live happy = @everyone.filter(generation => not happy_accidents(generation).is_empty())
  live happy_parts = play.game.shop.family.happy_parts()
  live among = if @happy.size < @happy_parts { ", in {@happy.size.with_noun("robot")}" } else { "" }
  live shown = if @is_happy_only { @happy } else { @everyone }

  <div class="album">
    <Sharing/>
    if @everyone.size > 1 { <FlipBook key={@everyone.size}/> }
    <label class="happy-only">
      <input type="checkbox" role="switch" checked={edit @is_happy_only}/>
      "Only the happy accidents ({@happy_parts}{@among})"
    </label>
    for chapter in Chapter.all {
      members = @shown.filter(generation => garden.chapter_of(generation) == chapter)
      if members.is_empty() { continue }
      <section>
        <h2>{chapter.title}</h2>
        <div class="photos">
          for generation in members key generation { <Photo generation={generation}/> }
        </div>
      </section>
    }
    if @shown.is_empty() {
      <p class="blank">"No errors have cancelled yet. Look for a ★ in the workshop."</p>
    } else if @everyone.size == 1 {
      <p class="blank">"There's room for fifty more. Build the first in the workshop."</p>
    }
  </div>
}

view Photo(generation: Size) {
  live name = play.names[generation]
  live happy = happy_accidents(generation)

  <button
    class="plain photo"
    style.rotate="{F64(generation * 7 % 5 - 2) * 0.8}deg"
    on.click={record.open(generation, @happy.first() else :legs)}
  >
    <span class="print {garden.chapter_of(generation).name}">
      <Portrait robot={play.figure_of(play.game.robot(generation))} label={@name}/>
    </span>
    <b>
      {@name} <small>
        if generation == 0 { " the founder" } else { " no. {generation}" }
      </small>
    </b>
    <i>{play.album_captions[generation]}</i>
    if not @happy.is_empty() {
      <span class="sticker">"★ Errors cancelled in its {words.part_list(@happy)}"</span>
    }
  </button>
}

view FlipBook() {
  var page = play.game.youngest()
  var is_playing = false
  live last = play.game.youngest()
  live shown = min(@page, @last)

  task turn_pages {
    run while @is_playing

    if @page >= @last { @page = 0 }
    while @page < @last {
      await sleep(220ms)
      @page += 1
    }

    @is_playing = false
  }

  <div class="flip-book panel">
    <div class="leaf">
      <span class="print {garden.chapter_of(@shown).name}">
        <Portrait robot={play.figure_of(play.game.robot(@shown))} label={play.names[@shown]}/>
      </span>
    </div>
    <div class="controls">
      <h2>"{play.names[@shown]}, generation {@shown}"</h2>
      <input type="range" aria-label="Generation" min="0" max={@last} value={edit @page}/>
      <button on.click={@is_playing = not @is_playing}>
        if @is_playing { "Stop" } else { "Flip through" }
      </button>
    </div>
    <div class="charts">
      for kind in Kind.all { <Chart kind={kind} marked={@shown}/> }
    </div>
    <small>
      "Each line is a part's error, from the founder on. Dashes show what suited the garden, and gold dots where errors cancelled."
    </small>
  </div>
}
