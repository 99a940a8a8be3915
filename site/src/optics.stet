// What color a mixture is.
import shading { Rgb, rgb }
import ./mixture { Ingredient, Mixture }

fn percent(glaze: Mixture, ingredient: Ingredient) -> F32 {
  F32(mixture.amount(glaze, ingredient)) * 100 / F32(max(mixture.bulk(glaze), 1))
}

// Unfired glaze is a pale powder, which only hints at the color that it will have.
pub fn chalk_color(glaze: Mixture) -> Rgb {
  absorbed = rgb(0.07, 0.135, 0.18) * percent(glaze, :iron)
    + rgb(0.15, 0.04, 0.055) * percent(glaze, :copper)
    + rgb(0.24, 0.2, 0.05) * percent(glaze, :cobalt)
    + rgb(0.03, 0.17, 0.14) * percent(glaze, :chrome)
    + rgb(0, 0.016, 0.065) * percent(glaze, :rutile)
    + rgb(0.002, 0.001, 0.006) * percent(glaze, :lime)
    + rgb(0, 0.018, 0.07) * max(percent(glaze, :boron) - 8, 0) * 1.6
  (absorbed * -1).map(shading.exp) * 0.86
}
