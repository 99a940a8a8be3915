// The light that falls on everything. A normal has x to the right, y down and z toward the viewer.
import shading { Rgb, Vec2, Vec3, abs, rgb, saturate, smoothstep, vec2, vec3 }

// `lamp` is the direction of the studio's lamp, which leans a little toward the pointer. `pixel` is
// the size of one of the screen's pixels. `heat` goes from 0 in a dark kiln to 1 in a glowing one,
// and `glow` is the light that its coils give.
pub data Light { lamp: Vec3, pixel: F32, heat: F32, glow: Rgb }

// `lean` runs from (-1, -1) to (1, 1) across the window.
pub fn Light.new(lean: Vec2, pixel: F32, temperature: F32) -> Light {
  heat = smoothstep(350, 1330, temperature)
  Light {
    lamp: Vec3.of(vec2(-0.42, -0.55) + lean * 0.2, 0.8).normalize_or_zero(),
    pixel,
    heat,
    glow: rgb(heat, heat.powi(4) * 0.24 + heat * 0.03, heat.powi(9) * 0.04),
  }
}

// `slope` is how fast a surface rises toward the viewer, to the right and downward.
pub fn normal_of(slope: Vec2) -> Vec3 { vec3(-slope.x, -slope.y, 1).normalize_or_zero() }

// How a dull surface of this color looks. A real kiln's glare would hide every color, so this one
// only warms them.
pub fn Light.on(self, color: Rgb, normal: Vec3) -> Rgb {
  daylight = rgb(0.24, 0.26, 0.3) + rgb(1.02, 0.96, 0.86) * saturate(normal.dot(@lamp))
  color * (daylight * (1 - @heat.powi(2) * 0.5) + @glow * 0.8)
}

// Deep glass holds the heat, and shines with it.
pub fn Light.radiance(self, depth: F32) -> Rgb {
  @glow * (@heat.powi(2) * (0.012 + smoothstep(1.8, 5, depth) * 0.55))
}

// What a glossy surface mirrors: a window by the lamp, a dimmer one across the room, and the coils.
pub fn Light.reflection(self, normal: Vec3, at: Vec2) -> Rgb {
  gaze = Vec3.of((at - vec2(120, 110)) / 420, -1).normalize_or_zero()
  mirrored = gaze - normal * (2 * gaze.dot(normal))
  from_window = (mirrored.xy() - @lamp.xy() * 0.9).abs()
  window = smoothstep(0.15, 0.06, from_window.x) * smoothstep(0.17, 0.07, from_window.y)
  sheen = 0.11 / (1 + from_window.length_squared() * 16).powi(2)
  far_side = smoothstep(0.3, 0.1, (mirrored.xy() - vec2(0.75, 0.3)).length())
  coils = smoothstep(0.55, 0.8, abs(mirrored.x)) + smoothstep(0.6, 0.9, mirrored.y)
  rgb(0.95, 0.98, 1.05) * ((window * 0.8 + sheen + far_side * 0.09) * (1 - @heat * 0.6))
    + @glow * (coils * 0.32)
}

// How much of a pixel is inside a shape, when its center is this far outside the edge.
pub fn Light.coverage(self, distance: F32) -> F32 { smoothstep(@pixel, -@pixel, distance) }
