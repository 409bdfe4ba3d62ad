// Small things that several screens show.
import ./figure
import ./play

// A robot's name, on a label in its own paint.
pub view NameTag(robot: Size) {
  live paint = figure.paint_of(robot)

  <span class="name-tag" style.background-color="oklch(0.84 {@paint.chroma * 0.8} {@paint.hue})">
    {play.names[robot]}
  </span>
}

pub view FactoryTag() { <span class="name-tag">"Factory"</span> }
