// A small chart of one part's error down the generations.
import ./garden
import ./parts { Kind }
import ./play
import ./words { measurement, signed }

const width = 200
const half_height = 55

fn x_of(generation: Int) -> F64 { F64(generation * width) / F64(max(1, play.game.youngest())) }

fn y_of(error: Int, limit: Int) -> F64 { F64(-error * half_height) / F64(limit) }

fn points(errors: [Int], limit: Int) -> Text {
  List
    .filled_by(errors.size, at => "{x_of(at).to_fixed(1)},{y_of(errors[at], limit).to_fixed(1)}")
    .join(" ")
}

pub view Chart(kind: Kind, marked: Size) {
  live family = play.game.shop.family
  live errors = @family.robots.map(robot => Int(robot.shape.at(kind)))
  live ideals = List.filled_by(@errors.size, generation => Int(garden.ideal(generation).at(kind)))
  live limit = max(10, ((@errors + @ideals).map(error => error.abs()).max() else 0).round_up(10))

  <figure class="chart chart-{kind.name}">
    <figcaption>{kind.label} <b>{measurement(kind, @errors[marked])}</b></figcaption>
    <svg viewBox="-34 -66 242 132" role="img" aria-label="{kind.label} down the generations">
      for error in [@limit, 0, -@limit] {
        <path class="grid" d="M 0 {y_of(error, @limit)} H {width}"/>
        <text x="-6" y={y_of(error, @limit) + 4.0}>{signed(error)}</text>
      }
      if kind is :legs | :arm { <polyline class="ideal" points={points(@ideals, @limit)}/> }
      <polyline class="actual" points={points(@errors, @limit)}/>
      for generation, robot in @family.robots key generation {
        if @family.happy_accidents(robot).has(kind) {
          <circle class="lucky" cx={x_of(generation)} r="3.5"/>
        }
      }
      <circle class="marker" cx={x_of(marked)} cy={y_of(@errors[marked], @limit)} r="6"/>
    </svg>
  </figure>
}
