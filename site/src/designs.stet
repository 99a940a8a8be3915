// Tiles that the page makes by itself, to show what can be done.
import shading { Vec2, sin, vec2 }
import ./carving { Carving }
import ./curve { Preset }
import ./glazes { Glaze }

// A stroke goes from one place to another, and wanders `sway` cells to each side on the way.
pub data Stroke { glaze: Glaze, radius: Int, from: Vec2, to: Vec2, sway: F32 = 0 }

// `progress` goes from 0 to 1.
pub fn Stroke.at(self, progress: F32) -> Vec2 {
  aside = (@to - @from).normalize_or_zero().perpendicular()
  @from.mix(@to, progress) + aside * (sin(progress * 8 + @from.y) * @sway)
}

pub table Design | carving: Carving | preset: Preset | title: Str      | lesson: Str {
  window         | :plain           | :slow_cool     | "Winter Window" | "Neither glaze would run alone. Watch where they overlap."
  jellyfish      | :plain           | :quick         | "Jellyfish"     | "Only the dabs that have two glazes grow tentacles."
  fur            | :scales          | :quick         | "Hare's Fur"    | "Oat Milk slides down in streaks, and pools in the carving."
  garden         | :plain           | :rings         | "Night Garden"  | "Each rise and fall of the kiln leaves a ring in the crystals."
  flood          | :ripples         | :hot           | "Too Hot"       | "Too much glaze and too much heat. Watch the shelf."
  plaid          | :plain           | :slow_cool     | "Plaid"         | "Every crossing is a new glaze."
}

// The stiff glazes, in an order that changes each time that the designs come round.
fn palette(round: Size) -> List<Glaze> {
  stiff: List<Glaze> = [:cobalt, :lagoon, :tenmoku, :garnet]
  List.filled_by(4, i => stiff[(i + round % 4) % 4])
}

// The first coat, which goes on all at once, as if the tile had been dipped.
pub fn Design.ground(self, round: Size) -> List<Stroke> {
  stiff = palette(round)
  match self {
    :window => [
      across(stiff[0], 48, 34),
      across(stiff[0], 34, 104),
      across(stiff[1], 30, 158, sway: 6),
    ]
    :fur => [across(stiff[2], 48, 36), across(stiff[2], 30, 104), across(stiff[1], 36, 160)]
    :garden => [across(stiff[3], 48, 34), across(stiff[0], 48, 106), across(stiff[0], 24, 170)]
    :flood => [across(stiff[1], 48, 36), across(stiff[1], 36, 110), across(stiff[0], 40, 176)]
    :jellyfish | :plaid => []
  }
}

pub fn Design.strokes(self, round: Size) -> List<Stroke> {
  stiff = palette(round)
  match self {
    :window => [
      across(:oatmeal, 20, 14, sway: 9),
      Stroke { glaze: :frost, radius: 27, from: vec2(236, 80), to: vec2(4, 118), sway: 8 },
      Stroke { glaze: :ash, radius: 13, from: vec2(50, 172), to: vec2(200, 164), sway: 7 },
    ]
    :jellyfish => jellyfish(stiff)
    :fur => [
      across(:oatmeal, 26, 22, sway: 10),
      across(:clear, 13, 142, sway: 6),
      across(:oatmeal, 9, 160),
    ]
    :garden => [across(:frost, 34, 44, sway: 16), across(:frost, 26, 128, sway: 14)]
    :flood => [
      across(:ash, 20, 20, sway: 6),
      Stroke { glaze: :oatmeal, radius: 30, from: vec2(70, 96), to: vec2(170, 104) },
      across(stiff[3], 14, 60, sway: 12),
      across(:clear, 16, 150, sway: 8),
    ]
    :plaid => List.filled_by(4, i => down(stiff[i], 22, 42 + F32(i) * 52))
      + [across(:oatmeal, 14, 22), across(:frost, 20, 90), across(:ash, 12, 158)]
  }
}

fn jellyfish(stiff: [Glaze]) -> List<Stroke> {
  bells = [(58, 40, 27), (128, 28, 20), (186, 62, 26), (112, 98, 24), (50, 134, 18), (176, 148, 19)]
  dry: List<Glaze> = [:oatmeal, :ash, :oatmeal, :frost, :ash, :oatmeal]
  var strokes = List<Stroke>()
  for i, (x, y, radius) in bells {
    (left, right) = (vec2(F32(x - 7), F32(y)), vec2(F32(x + 7), F32(y)))
    strokes.push(Stroke { glaze: stiff[i % 4], radius, from: left, to: right })
    if i == 1 { continue }
    lower = vec2(0, F32(radius) * 0.25)
    strokes.push(Stroke {
      glaze: dry[i],
      radius: radius * 3 / 4,
      from: right + lower,
      to: left + lower,
    })
  }

  strokes
}

fn across(glaze: Glaze, radius: Int, y: F32, sway: F32 = 0) -> Stroke {
  Stroke { glaze, radius, from: vec2(4, y), to: vec2(236, y), sway }
}

fn down(glaze: Glaze, radius: Int, x: F32) -> Stroke {
  Stroke { glaze, radius, from: vec2(x, -4), to: vec2(x, 172), sway: 2 }
}
