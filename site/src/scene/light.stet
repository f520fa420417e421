// The light that everything on the table shares. The window is at the top of the picture, and a
// lamp hangs over the lower right.
import shading { Rgb, Vec2, Vec3, abs, rgb, saturate, smoothstep, vec2, vec3 }
import ./shapes { rounded_box }

// A thing casts its shadow this far for each unit of its height.
pub const shadow_step = vec2(0.35, 0.8)

const toward_window = vec3(-0.27, -0.62, 0.74)

// The way that a surface faces, if it rises by `slope` for each step right and down.
pub fn normal_of(slope: Vec2) -> Vec3 { Vec3.of(-slope, 1).normalize_or_zero() }

// The light on a matte surface, which is about 1 if it's level.
pub fn diffuse(normal: Vec3) -> F32 { 0.5 + 0.68 * saturate(normal.dot(toward_window)) }

// What a polished surface mirrors. `blur` is about 0.03 for a glaze, and 0.3 for a puree.
pub fn reflection(normal: Vec3, blur: F32) -> Rgb {
  ray = normal.xy() * (2 * normal.z)
  pane = smoothstep(blur, -blur, rounded_box(ray + vec2(0.2, 0.6), vec2(0.42, 0.2), 0.16))
  lamp = smoothstep(0.13 + blur, 0.1 - blur, (ray - vec2(0.5, 0.45)).length())
  (rgb(0.9, 0.96, 1) * pane + rgb(0.6, 0.45, 0.25) * lamp) * smoothstep(0.3, 0.7, normal.z)
}

// Even a flat pool mirrors the pale ceiling, which shows that it's wet. `at` is in cells.
pub fn sheen(normal: Vec3, at: Vec2) -> F32 {
  across = (normal.xy() * 2.6 + at * 0.006).dot(vec2(0.5, 0.86))
  band = smoothstep(0.06, 0.02, abs(across + 0.11)) * smoothstep(0.985, 0.998, normal.z)
  band * 0.03 + smoothstep(0.1, -0.5, across) * 0.02
}
