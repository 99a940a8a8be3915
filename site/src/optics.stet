// What color a mixture is. Fired glaze is a tinted glass, with a veil of tiny particles in it.
import shading { Rgb, exp, rgb, smoothstep }
import ./mixture { Ingredient, Mixture }

// `tint` is how much light one coat absorbs, and `haze` is how much it scatters back in the color
// of the `veil`.
pub data Look { tint: Rgb, veil: Rgb, haze: F32 }

// `fused` goes from 0 for a powder to 1 for a glass.
pub fn look_of(glaze: Mixture, fused: F32) -> Look {
  tint = deepened(glass_tint(glaze))
  (opal, stony) = (opalescence(glaze), stoniness(glaze))
  cream = smoothstep(4, 10, percent(glaze, :rutile)).powi(2) * 2
  haze = opal + stony + cream + 0.001
  veil = (
    opal_blue * opal * transmit(tint * 0.09) + rgb(0.8, 0.8, 0.76) * stony * transmit(tint * 0.3)
      + rgb(0.85, 0.72, 0.46) * cream * transmit(tint * 0.1)
  ) / haze
  Look {
    tint: tint * fused,
    veil: chalk_color(glaze).mix(veil, smoothstep(0, 0.8, fused)),
    haze: shading.mix(5, haze, smoothstep(0.3, 1, fused)),
  }
}

// The light that gets through.
pub fn transmit(tint: Rgb) -> Rgb { (tint * -1).map(exp) }

// A little colorant goes a long way, so a diluted glaze keeps most of its color.
fn deepened(tint: Rgb) -> Rgb { tint * (2.5 / (0.9 + (tint.r + tint.g + tint.b) * 0.17)) }

const opal_blue = rgb(0.3, 0.62, 1.1)

fn percent(glaze: Mixture, ingredient: Ingredient) -> F32 {
  F32(mixture.amount(glaze, ingredient)) * 100 / F32(max(mixture.bulk(glaze), 1))
}

// Copper and chrome take their color from the melting agents around them.
fn glass_tint(glaze: Mixture) -> Rgb {
  iron = percent(glaze, :iron)
  copper =
    rgb(0.42, 0.085, 0.07).mix(rgb(0.34, 0.11, 0.27), smoothstep(0, 24, percent(glaze, :lime)))
  chrome = rgb(0.13, 0.62, 0.5).mix(rgb(0.07, 0.24, 0.8), smoothstep(8, 32, percent(glaze, :zinc)))
  rgb(0.1, 0.22, 0.5) * iron
    + rgb(0.026, 0.028, 0.02) * (iron * iron)
    + copper * percent(glaze, :copper)
    + rgb(0.85, 0.58, 0.14) * percent(glaze, :cobalt)
    + chrome * percent(glaze, :chrome)
    + rgb(0.005, 0.015, 0.04) * percent(glaze, :rutile)
}

// Rutile and boron turn a glass milky blue, but only once it has plenty of silica.
fn opalescence(glaze: Mixture) -> F32 {
  smoothstep(1.5, 7, percent(glaze, :rutile)) * smoothstep(1, 5, percent(glaze, :boron))
    * smoothstep(27, 44, percent(glaze, :silica)) * 0.55
}

// Melting agents that the glass can't take up leave it opaque, like stone.
fn stoniness(glaze: Mixture) -> F32 {
  smoothstep(30, 58, percent(glaze, :lime) + percent(glaze, :zinc)) * 2.2
}

// Unfired glaze is a pale powder, which only hints at the color that it will have.
fn chalk_color(glaze: Mixture) -> Rgb {
  tint = rgb(0.07, 0.135, 0.18) * percent(glaze, :iron)
    + rgb(0.15, 0.04, 0.055) * percent(glaze, :copper)
    + rgb(0.24, 0.2, 0.05) * percent(glaze, :cobalt)
    + rgb(0.03, 0.17, 0.14) * percent(glaze, :chrome)
    + rgb(0, 0.004, 0.012) * percent(glaze, :rutile)
    + rgb(0, 0.002, 0.007) * percent(glaze, :soda)
    + rgb(0, 0.03, 0.11) * max(percent(glaze, :boron) - 10, 0)
  transmit(tint) * 0.86
}
