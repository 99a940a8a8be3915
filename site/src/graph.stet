// The graph of the firing curve, which is redrawn by dragging across it or with the keys.
import ./crystals
import ./curve { Heat, Point, hottest, last_point, room_temperature }
import ./hand { Holder, arrow_of }
import ./studio

// The graph's size, and the part of it that's inside the axes.
const width = 320.0
const height = 150.0
const left = 34.0
const top = 6.0
const bottom = 132.0

// Nothing happens in a cool kiln, so the scale is squeezed below this temperature.
const knee = 900.0
const knee_y = 106.0

fn x_of(point: F64) -> F64 { left + (width - left - 4.0) * point / last_point }

fn y_of(degrees: Int) -> F64 {
  above = F64(degrees) - knee
  if above > 0.0 {
    knee_y - above * (knee_y - top) / (hottest - knee)
  } else {
    knee_y - above * (bottom - knee_y) / (knee - room_temperature)
  }
}

fn place_of(event: PointerEvent) -> (Point, Heat) {
  (x, y) = (event.x * width / event.width, event.y * height / event.height)
  point = (x - left) / (x_of(last_point) - left) * last_point
  per_pixel = if y < knee_y {
    (hottest - knee) / (knee_y - top)
  } else {
    (knee - room_temperature) / (bottom - knee_y)
  }

  degrees = knee + (knee_y - y) * per_pixel
  (
    point.round().to_int_clamped(0, last_point),
    degrees.round().to_int_clamped(room_temperature, hottest),
  )
}

// Where an arrow key takes the pen. Its steps are longer where the scale is squeezed.
fn nudged(pen: (Point, Heat), dx: Int, dy: Int) -> (Point, Heat) {
  step = if F64(pen.1 - dy) > knee { 10 } else { 110 }
  ((pen.0 + dx).clamp(0, last_point), (pen.1 - dy * step).clamp(room_temperature, hottest))
}

pub view Graph() {
  var holder: Holder? = none
  var pen: (Point, Heat) = (last_point / 2, 1100)

  fn press(hand: Holder, place: (Point, Heat)) {
    if @holder is not none { return }
    (@holder, @pen) = (hand, place)
    move(hand, place)
  }

  fn move(hand: Holder, place: (Point, Heat)) {
    if @holder is not none {
      if @holder != hand { return }
      studio.redraw_curve(@pen, place)
    }

    @pen = place
  }

  fn lift(hand: Holder) {
    if @holder == hand { @holder = none }
  }

  fn steer(event: KeyEvent) {
    if event.key == " " {
      press(:keys, @pen)
    } else {
      (dx, dy) = arrow_of(event) else return
      move(:keys, nudged(@pen, dx, dy))
    }

    event.prevent_default()
  }

  <div
    class="pad"
    role="application"
    aria-label="Pen"
    aria-describedby="pen-keys"
    tabindex="0"
    on.keydown={steer(event)}
    on.keyup={if event.key == " " { lift(:keys) }}
    on.focusout={lift(:keys)}
  >
    <svg
      class="graph"
      viewBox="0 0 {width} {height}"
      role="img"
      tabindex="-1"
      aria-label="The firing curve, which peaks at {studio.plan.points.max() else 0}°. Drag to redraw it."
      on.pointerdown={if event.button == 0 { press(:pointer(event.id), place_of(event)) }}
      on.pointermove={move(:pointer(event.id), place_of(event))}
      on.pointerup={lift(:pointer(event.id))}
      on.pointercancel={lift(:pointer(event.id))}
    >
      <Axes/>
      <Plot/>
      <circle class="keys" cx={x_of(F64(@pen.0))} cy={y_of(@pen.1)} r="4"/>
    </svg>
    <p class="keys" id="pen-keys">"Arrows move the pen ({@pen.1}°). Hold Space to draw."</p>
  </div>
}

view Plot() {
  live line =
    List.filled_by(last_point + 1, i => "{x_of(F64(i))},{y_of(studio.plan.points[i])}").join(" ")

  <polygon class="area" points="{left},{bottom} {@line} {x_of(last_point)},{bottom}"/>
  <polyline class="curve" points={@line}/>
  if not studio.is_cold {
    x = x_of(F64(studio.kiln.tick) / curve.ticks_per_point)
    <line class="now" x1={x} x2={x} y1={top} y2={bottom}/>
    <circle class="now" cx={x} cy={y_of(studio.kiln.temperature)} r="4"/>
  }
}

view Axes() {
  (warm, cool) = (y_of(crystals.warmest), y_of(crystals.coolest))

  <rect class="window" x={left} y={warm} width={x_of(last_point) - left} height={cool - warm}/>
  <text class="window" x={x_of(10.0)} y={cool - 4.0}>"crystals grow"</text>
  for degrees in [20, 900, 1000, 1100, 1200, 1300] {
    <line class="rule" x1={left} x2={x_of(last_point)} y1={y_of(degrees)} y2={y_of(degrees)}/>
    <text x={left - 4.0} y={y_of(degrees) + 3.0} text-anchor="end">"{degrees}°"</text>
  }

  for hours in [3, 6, 9] {
    <text x={x_of(F64(hours * 4))} y={height - 5.0} text-anchor="middle">"{hours} h"</text>
  }
}
