import shading { direction }
import ./layout { index_of }

// What a stroke through these points leaves in each cell, as the page would send it.
fn stroke_through(points: [Vec2], radius: F32 = 22) -> List<Mixture> {
  var bristles = Brush(), left = List.filled(cell_count, mixture.nothing)
  for n in 0..=points.size {
    (from, to) = (points[max(n - 1, 0)], points[min(n, points.size - 1)])
    bristles.touch(
      Dab { glaze: :tenmoku, stroke: 1, from, to, radius, is_held: n < points.size },
      Relief { carving: :plain },
    )
    for k, coat in bristles.coats.items() {
      if coat == mixture.nothing { continue }
      for i in 0..mixture.ingredient_count { left[k][i] += coat[i] }
    }
  }

  left
}

// From column 60 to column 180, up to `wobble` cells above or below row 100.
fn level(pieces: Int, wobble: F32 = 0) -> List<Vec2> {
  List.filled_by(pieces + 1, n => {
    vec2(60 + F32(n) * 120 / F32(pieces), 100 + (random(n) * 2 - 1) * wobble)
  })
}

fn weight_of(left: [Mixture]) -> F64 { F64(left.sum(it => Int(mixture.bulk(it)))) }

// This goes by the silica, which has no coarse grains.
fn coats_at(left: [Mixture], at: Vec2) -> F64 {
  k = index_of(at.x.to_int_clamped(0, columns), at.y.to_int_clamped(0, layout.rows))
  F64(mixture.amount(left[k], :silica)) / 12_600
}

// The mean depth at some places, and how much it differs a step away from each.
fn depth_of(left: [Mixture], places: [Vec2]) -> F64 {
  places.sum(at => coats_at(left, at)) / F64(places.size)
}

fn roughness(left: [Mixture], places: [Vec2], step: Vec2) -> F64 {
  places.sum(at => (coats_at(left, at + step) - coats_at(left, at)).abs()) / F64(places.size)
}

// The middle of a level stroke, clear of its edges and its ends.
fn middle(radius: Int) -> List<Vec2> {
  List.filled_by(100 * radius, n => vec2(F32(70 + n % 100), F32(100 - radius / 2 + n / 100)))
}

fn expect_bristle_marks(left: [Mixture], places: [Vec2], along: Vec2) {
  across = roughness(left, places, along.perpendicular())
  expect across > 0.035 and across > roughness(left, places, along) * 3
}

test "a straight stroke is the same however slowly it's drawn" {
  set_time_limit(5m)
  (quick, slow) = (stroke_through(level(1)), stroke_through(level(120)))

  // Floats may round a cell to the next batch, which has 63 units of silica.
  for k in 0..cell_count { expect (quick[k][0] - slow[k][0]).abs() <= 63 }
  expect 0.9 < depth_of(slow, middle(22)) < 1.2
  expect_bristle_marks(slow, middle(22), vec2(1, 0))
}

test "a slow, wobbly stroke is no thicker than a straight one, and keeps its bristle marks" {
  set_time_limit(5m)
  radius = each(8, 22, 48)
  (pieces, wobble) = each((120, 0.3), (240, 1.0), (60, 2.0))
  straight = stroke_through(level(1), radius: F32(radius))
  wobbly = stroke_through(level(pieces, wobble: F32(wobble)), radius: F32(radius))
  expect (depth_of(wobbly, middle(radius)) / depth_of(straight, middle(radius)) - 1).abs() < 0.02
  expect_bristle_marks(wobbly, middle(radius), vec2(1, 0))

  // It weighs more only because it's wider.
  expect 0.99 < weight_of(wobbly) / weight_of(straight) < 1 + wobble / F64(radius)
}

test "scrubbing back and forth in one stroke leaves one coat" {
  set_time_limit(5m)
  (there, back) = (level(12), level(12).reversed())
  scrubbed = stroke_through(there + back + there + back)
  expect (weight_of(scrubbed) / weight_of(stroke_through(there)) - 1).abs() < 0.01
}

test "bristle marks follow a stroke around a bend" {
  set_time_limit(5m)

  // It goes right along row 100, around a quarter of a circle, and then down column 190.
  bend = List.filled_by(40, n => vec2(150, 140) + direction(F32(n - 40) * 0.03927) * 40)
  left = stroke_through([vec2(40, 100)] + bend + [vec2(190, 140), vec2(190, 150), vec2(190, 210)])
  expect_bristle_marks(left, middle(22).filter(at => at.x < 140), vec2(1, 0))
  expect_bristle_marks(left, middle(22).map(at => vec2(at.y + 90, at.x / 2 + 120)), vec2(0, 1))
}

type Coordinate = Int where -60 <= it <= 300
type Radius = Int where 4 <= it <= 48

fn leaves_glaze(dab: Dab) -> Bool {
  var bristles = Brush()
  bristles.touch(dab, Relief { carving: :lattice })
  bristles.coats.items().any(coat => coat != mixture.nothing)
}

test "a dab may reach the tile if it leaves glaze, and only if a slightly larger one would" (
  ends: [Coordinate; 4],
  radius: Radius,
  stroke: u16,
) {
  set_time_limit(5m)
  (from, to) = (vec2(F32(ends[0]), F32(ends[1])), vec2(F32(ends[2]), F32(ends[3])))
  dab = Dab { glaze: :cobalt, stroke, from, to, radius: F32(radius) }
  if dab.may_reach_tile() {
    expect leaves_glaze(Dab { ..dab, radius: dab.radius * 1.2 + 3 })
  } else {
    expect not leaves_glaze(dab)
  }
}

test "a dab near the tile's edge reaches it if it leaves glaze, and only if it would from a cell or two nearer" (
  radius: Radius,
  stroke: u16,
) {
  set_time_limit(5m)
  at = vec2(F32(tile_left) - F32(radius) * each(0.85, 0.95, 1.05) - 1, 100)
  dab = Dab { glaze: :cobalt, stroke, from: at, to: at, radius: F32(radius) }
  if dab.reaches_tile() {
    expect leaves_glaze(Dab { ..dab, from: at + vec2(2, 0), to: at + vec2(2, 0) })
  } else {
    expect not leaves_glaze(dab)
  }
}
