// The register: a table of every robot, with the error and the maker of each part.
import fields
import extra/data_table { Query }
import ./badges { FactoryTag, NameTag }
import ./garden { last_generation }
import ./parts { Kind }
import ./play
import ./record
import ./tracing
import ./words

data Entry {
  generation: Int,
  name: Text,
  legs: Int,
  arm: Int,
  ruler: Int,
  eye: Int,
  body: Int,
  chores: Int,
}

pub Entry is fields.Fields

fn entry(generation: Size) -> Entry {
  shape = play.game.robot(generation).shape
  Entry {
    generation,
    name: play.names[generation],
    legs: shape.legs,
    arm: shape.arm,
    ruler: shape.ruler,
    eye: shape.eye,
    body: shape.body,
    chores: play.game.deeds.count(deed => deed.worker == generation),
  }
}

pub view Register() {
  // One page holds the whole family. A table without pages has columns of a fixed width, which
  // would cut off the makers.
  var query = Query { page_size: last_generation + 1 }
  live entries = List.filled_by(play.game.youngest() + 1, generation => entry(generation))
  live columns = [
    data_table.column("name", "Robot"),
    data_table.column("generation", "Generation", numeric: true),
  ]
    + Kind.all.map(kind => data_table.column(kind.name, kind.label))
    + [data_table.column("chores", "Chores done", numeric: true)]
  live table = data_table.table(
    @entries,
    row => "{row.generation}",
    @columns,
    @query,
    default_sort: "-generation",
    on.query: @query = value,
  )

  <div class="register panel">
    <data_table.Table table={@table} label="Every part and its maker" style.max-height="80dvh">
      view cell(row, field) {
        if Kind.from_name(field) is some(kind) {
          <Part generation={row.generation} kind={kind}/>
        } else if field == "name" {
          <button class="link" on.click={record.open(row.generation)}>{row.name}</button>
        } else {
          "{@table.cell_text(row, field)}"
        }
      }
    </data_table.Table>
  </div>
}

view Part(generation: Size, kind: Kind) {
  <span class="part">
    <span class="error">{words.measurement(kind, play.game.robot(generation).shape.at(kind))}</span>
    " "
    <small>
      "by "
      if tracing.maker_of(play.game.shop.family, generation, kind) is some(maker) {
        <NameTag robot={maker}/>
      } else {
        <FactoryTag/>
      }
    </small>
  </span>
}
