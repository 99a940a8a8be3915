// The light that falls on everything. A normal has x to the right, y down and z toward the viewer.
import shading { Rgb, Vec2, Vec3, rgb, saturate, smoothstep, vec2, vec3 }

// `lamp` is the direction of the studio's lamp, which leans a little toward the pointer. `pixel` is
// the size of one of the screen's pixels.
pub data Light { lamp: Vec3, pixel: F32 }

// `lean` runs from (-1, -1) to (1, 1) across the window.
pub fn Light.new(lean: Vec2, pixel: F32) -> Light {
  Light { lamp: Vec3.of(vec2(-0.42, -0.55) + lean * 0.2, 0.8).normalize_or_zero(), pixel }
}

// `slope` is how fast a surface rises toward the viewer, to the right and downward.
pub fn normal_of(slope: Vec2) -> Vec3 { vec3(-slope.x, -slope.y, 1).normalize_or_zero() }

// How a dull surface of this color looks.
pub fn Light.on(self, color: Rgb, normal: Vec3) -> Rgb {
  color * (rgb(0.24, 0.26, 0.3) + rgb(1.02, 0.96, 0.86) * saturate(normal.dot(@lamp)))
}

// How much of a pixel is inside a shape, when its center is this far outside the edge.
pub fn Light.coverage(self, distance: F32) -> F32 { smoothstep(@pixel, -@pixel, distance) }
