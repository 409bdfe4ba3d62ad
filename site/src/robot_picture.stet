// Draws a robot. Its feet are at y = 0, and the shoulder of its work arm is at x = 0.
import ./figure { Figure, Paint, Pose }

pub type Mood = cheerful | worried | asleep

// A robot by itself. All are drawn to one scale, unless they'd outgrow the frame.
pub view Portrait(robot: Figure, label: Str, mood: Mood = :cheerful) {
  live left = robot.left_edge()
  live right = robot.arm() * 0.62 + 60.0
  live size = max(960.0, max(robot.height() + 90.0, @right - @left + 40.0))

  <svg
    class="portrait"
    viewBox="{(@left + @right - @size) / 2.0} {45.0 - @size} {@size} {@size}"
    role="img"
    aria-label={label}
  >
    <Robot
      robot={robot}
      pose={if mood == :asleep { figure.dozing } else { figure.waving }}
      mood={mood}
    />
  </svg>
}

pub view Robot(robot: Figure, pose: Pose, mood: Mood) {
  <g class="robot">
    <ellipse class="shadow" cx={-robot.girth() / 2.0} rx={robot.girth() / 2.0 + 90.0} ry="20"/>
    <Leg robot={robot} side={-1.0}/>
    <Leg robot={robot} side={1.0}/>
    <RulerArm robot={robot}/>
    <Body robot={robot}/>
    <Head robot={robot} mood={mood}/>
    <WorkArm robot={robot} pose={pose}/>
  </g>
}

// Whatever is inside takes the paint as its `currentColor`.
view Painted(paint: Paint, children: view(), ...g) {
  <g style.color="oklch(0.77 {paint.chroma} {paint.hue})" ...>children()</g>
}

view Tube(path: Str) {
  <path class="tube-outline" d={path}/>
  <path class="tube" d={path}/>
}

view Leg(robot: Figure, side: F64) {
  live x = robot.girth() * (side * 0.24 - 0.5)

  // Legs that are bent one way are bowed, and the other way they crouch.
  live knee = @x + robot.bends.legs * (if robot.bends.legs > 0.0 { side } else { 1.0 }) * 3.2

  <Painted class="legs" paint={robot.paints.legs}>
    <Tube path="M {@x} {robot.hip_y() - 50.0} v 50 L {@knee} {robot.hip_y() / 2.0 - 10.0} L {@x} -24"/>
    <circle class="painted" cx={@knee} cy={robot.hip_y() / 2.0 - 10.0} r="22"/>
    <path class="painted" d="M {@x - 32.0} 0 v -16 q 0 -26 32 -26 q 50 0 52 42 z"/>
  </Painted>
}

view Body(robot: Figure) {
  live middle = -robot.girth() / 2.0
  live (top, bottom) = (robot.shoulder_y() - 45.0, robot.hip_y() + 8.0)

  <Painted class="body" paint={robot.paints.body}>
    <Tube path="M {@middle} {@top} V {robot.chin_y()}"/>
    <g transform="rotate({robot.bends.body / 3.0} {@middle} {robot.shoulder_y()})">
      <rect
        class="painted"
        x={-robot.girth()}
        y={@top}
        width={robot.girth()}
        height={@bottom - @top}
        rx="38"
      />
      <g transform="translate({@middle} {@top + 112.0}) scale({min(1.2, robot.girth() / 200.0)})">
        <rect class="plate" x="-52" y="-48" width="104" height="96" rx="20"/>
        <path class="heart" d="M 0 26 C -50 -6 -20 -42 0 -14 C 20 -42 50 -6 0 26"/>
      </g>
    </g>
  </Painted>
}

const mouths: List<Text> = [
  "M -8 -34 q 26 22 52 0",
  "M -4 -24 q 11 -12 22 0 t 22 0",
  "M 8 -28 h 22",
]

view Head(robot: Figure, mood: Mood) {
  live tilt = F64(robot.shape.eye)
  live curl = robot.bends.body * 2.2
  live squint = robot.bends.eye / 150.0

  <g transform="translate({-robot.girth() / 2.0} {robot.chin_y()}) rotate({-@tilt / 2.0}) scale({robot.head_scale()}) skewX({robot.bends.body / 2.6})">
    <Painted paint={robot.paints.body}>
      <path class="line" d="M -20 -170 q {-@curl} -40 {@curl} -62"/>
      <path class="leaf" d="M {@curl - 20.0} -232 q -8 -46 52 -44 q 4 46 -52 44"/>
      <rect class="painted" x="-130" y="-116" width="40" height="60" rx="12"/>
      <rect class="painted" x="-112" y="-174" width="224" height="174" rx="56"/>
    </Painted>
    <ellipse class="cheek" cx="-58" cy="-44" rx="20" ry="13"/>
    <path class="line" d={mouths[Int(mood)]}/>
    <Painted
      class="eye"
      paint={robot.paints.eye}
      transform="translate({22.0 + @tilt * 0.6} {-112.0 - @tilt.abs() * 0.5}) rotate({-@tilt}) scale({1.0 + @squint} {1.0 - @squint})"
    >
      <circle class="painted" r="62"/>
      if mood == :asleep {
        <path class="line" d="M -34 2 q 34 30 68 0"/>
      } else {
        <circle class="plate" r="42"/>
        <g class="pupil">
          <circle cx="11" r="21"/>
          <circle class="glint" cx="18" cy="-8" r="7"/>
        </g>
      }
      <path class="line" d="M -42 -78 q 42 -22 84 0"/>
    </Painted>
  </g>
}

// However long it is, a ruler has ten marks, so its owner can't tell that anything is wrong.
view RulerArm(robot: Figure) {
  live step = robot.ruler() / 10.0

  <Painted
    class="ruler"
    paint={robot.paints.ruler}
    transform="translate({-robot.girth()} {robot.shoulder_y()})"
  >
    <Tube path="M 10 10 L -72 70"/>
    <g transform="translate(-72 70) rotate(-14) skewX({-robot.bends.ruler / 2.6})">
      <rect class="painted" x="-28" y={-robot.ruler()} width="56" height={robot.ruler()} rx="6"/>
      <path class="marks" d={"M -28 0" + " m 0 {-@step} h 24 m -24 0".repeat(9)}/>
      <circle class="plate" r="24"/>
    </g>
  </Painted>
}

view WorkArm(robot: Figure, pose: Pose) {
  live half = robot.arm() / 2.0

  <Painted class="arm" paint={robot.paints.arm} transform="translate(0 {robot.shoulder_y()})">
    <g class="upper-arm" transform="rotate({pose.shoulder})">
      <Tube path="M 0 0 q {@half / 2.0} {robot.bends.arm * 2.4} {@half} 0"/>
      <g transform="translate({@half} 0)">
        <g class="forearm" transform="rotate({pose.elbow})">
          <Tube path="M 0 0 q {@half / 2.0} {-robot.bends.arm * 2.4} {@half - 34.0} 0"/>
          <Tube path="M {@half + 8.0} -34 a 35 35 0 1 0 0 68"/>
          <circle class="plate" r="20"/>
        </g>
      </g>
    </g>
    <circle class="painted" r="28"/>
  </Painted>
}
