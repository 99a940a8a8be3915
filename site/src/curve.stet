// A firing curve: the temperature that the kiln aims for, through twelve hours.
import bytes { Bytes }

pub const room_temperature = 20
pub const hottest = 1320

pub type Heat = Int where room_temperature <= it <= hottest

// A curve has a point at each quarter of an hour, and the kiln takes many ticks between two points.
pub const last_point = 48
pub const ticks_per_point = 110
pub const last_tick = last_point * ticks_per_point

pub type Point = Int where 0 <= it <= last_point
pub type Tick = Int where 0 <= it <= last_tick

pub type Curve { pub readonly points: [Heat; last_point + 1] }

pub Curve is Bytes

// Starts cold, and goes straight from each corner to the next.
pub fn Curve.through(corners: [(Point, Heat)]) -> Curve {
  var curve = Curve { points: [room_temperature; last_point + 1] }
  var from: (Point, Heat) = (0, room_temperature)
  for to in corners {
    curve.draw_line(from, to)
    from = to
  }

  curve
}

// Redraws the points that a line passes, from left to right or from right to left.
pub fn Curve.draw_line(edit self, from: (Point, Heat), to: (Point, Heat)) {
  span = to.0 - from.0
  for point in min(from.0, to.0)..=max(from.0, to.0) {
    @points[point] = if span == 0 {
      to.1
    } else {
      from.1 + (to.1 - from.1) * (point - from.0) / span
    }
  }
}

pub fn Curve.at(self, tick: Tick) -> Heat {
  point = tick / ticks_per_point
  (before, after) = (@points[point], @points[min(point + 1, last_point)])
  before + (after - before) * (tick % ticks_per_point) / ticks_per_point
}

// Whether the kiln has nothing left to do.
pub fn Curve.is_over(self, tick: Tick) -> Bool {
  tick == last_tick or @points[tick / ticks_per_point..].all(heat => heat == room_temperature)
}

pub table Preset | label: Str     | note: Str {
  slow_cool      | "Slow cool"    | "A short peak, and then a long cooling that grows crystals."
  quick          | "Quick"        | "Straight up and down, for glossy streaks and no crystals."
  hot            | "Long and hot" | "Hot enough to run everything. Mind the shelf."
  rings          | "Rings"        | "Each rise and fall leaves a ring in the crystals."
}

pub fn Preset.curve(self) -> Curve { Curve.through(corners(self)) }

table corners(preset: Preset) -> List<(Point, Heat)> {
  :slow_cool => [(5, 900), (11, 1225), (19, 1225), (23, 1105), (42, 1010), (48, 20)]
  :quick     => [(5, 900), (11, 1235), (20, 1235), (23, 800), (28, 20)]
  :hot       => [(5, 900), (12, 1290), (32, 1290), (41, 950), (48, 20)]
  :rings     => [
    (4, 900), (9, 1230), (15, 1230), (18, 1100), (23, 1100), (25, 1020), (28, 1020), (30, 1110),
    (34, 1110), (36, 1020), (39, 1020), (41, 1100), (43, 1100), (48, 20),
  ]
}
