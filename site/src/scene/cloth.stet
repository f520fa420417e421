// The tablecloth: pale blue linen, with a woven check and the creases that ironing left.
import shading { Rgb, Vec2, abs, exp, fract, noise, rgb, smoothstep, vec2 }

pub const linen = rgb(0.4, 0.54, 0.7)

// `at` is in CSS pixels.
pub fn color_at(at: Vec2) -> Rgb {
  threads = noise(at * vec2(0.7, 0.05)) + noise(at * vec2(0.05, 0.7)) - 1
  check = stripe(at.x) + stripe(at.y)
  creases = crease(at.x + 90) + crease(at.y + 30)
  rumples = noise(at * 0.006) - 0.5
  linen * (1 + threads * 0.075 + creases * 0.1 + rumples * 0.12) + check * 0.035
}

fn stripe(x: F32) -> F32 {
  offset = abs(fract(x / 84) - 0.5) * 84
  smoothstep(7.5, 6.5, offset) + smoothstep(1.6, 0.6, abs(offset - 12))
}

// One side of a crease faces the light, and the other doesn't.
fn crease(x: F32) -> F32 {
  offset = (fract(x / 430) - 0.5) * 430
  -offset / (abs(offset) + 1) * exp(-abs(offset) / 9)
}
