// The country outside the window. `at` is in heights of the window: y is 0 at the horizon and runs
// down, and x runs the way that the train is going.
import shading { Rgb, Vec2, abs, floor, fract, noise, random, rgb, saturate, sin, smoothstep, vec2 }
import ../railway { Line }
import ./shapes { inside, line }

// Each part of the landscape is 0 or 1 for a line, and in between while one fades into another.
pub data Country { sea: F32, peaks: F32 }
pub Country is vector

pub table Country.of(line: Line) -> Country {
  :meadow => Country { sea: 0, peaks: 0 }
  :coast  => Country { sea: 1, peaks: 0 }
  :alpine => Country { sea: 0, peaks: 1 }
}

const haze = rgb(0.95, 0.8, 0.6)

// Nearer things slide by faster as `traveled` grows. `pixel` is a pixel's width.
pub fn Country.color_at(self, at: Vec2, traveled: F32, pixel: F32) -> Rgb {
  var color = @sky(at, traveled)
  color = @far_range(color, vec2(at.x + traveled * 0.03, at.y), pixel)
  color = @water(color, at, traveled, pixel)
  color = @hills(color, vec2(at.x + traveled * 0.12, at.y), pixel)
  color = @woods(color, vec2(at.x + traveled * 0.45, at.y), pixel)
  telegraph(color, vec2(at.x + traveled * 1.6, at.y), pixel)
}

fn Country.sky(self, at: Vec2, traveled: F32) -> Rgb {
  zenith = rgb(0.2, 0.47, 0.8).mix(rgb(0.1, 0.3, 0.75), @peaks).mix(rgb(0.3, 0.36, 0.68), @sea)
  glow = rgb(1, 0.75, 0.35) * (0.035 / ((at - sun).length() + 0.02))
  drift = vec2(at.x + traveled * 0.012, at.y * 3.5)
  billows = noise(drift * 1.3) * 0.6 + noise(drift * 3.7) * 0.28 + noise(drift * 9) * 0.12
  clouds = smoothstep(0.56, 0.7, billows) * 0.85
  haze.mix(zenith, smoothstep(0.08, -0.5, at.y)).mix(rgb(1, 0.94, 0.86), clouds) + glow
}

const sun = vec2(-0.9, -0.24)

fn Country.far_range(self, behind: Rgb, at: Vec2, pixel: F32) -> Rgb {
  crags = ridge(at.x * 1.3) * 0.34 + ridge(at.x * 3.7 + 9) * 0.1 + ridge(at.x * 9 + 3) * 0.03 - 0.1
  height = shading.mix(wave(at.x * 0.8) * 0.2 - @sea * 0.11, crags, @peaks)
  gullies = noise(vec2((at.x + at.y * 0.6) * 9, at.y * 4))
  snow = smoothstep(0.13, 0.15, -at.y + gullies * 0.14 - 0.09) * @peaks
  rock = rgb(0.3, 0.4, 0.55).mix(rgb(0.17, 0.22, 0.4), @peaks * gullies)
  color =
    rock.mix(rgb(1, 0.96, 0.92).mix(rgb(0.6, 0.68, 0.9), smoothstep(0.45, 0.6, gullies)), snow)
  behind.mix(color.mix(haze, smoothstep(-0.2, 0.2, at.y) * 0.5), inside(-at.y - height, pixel))
}

fn Country.water(self, behind: Rgb, at: Vec2, traveled: F32, pixel: F32) -> Rgb {
  distance = 1 / (max(at.y, 0) + 0.12)
  swell = noise(vec2(at.x * distance * 1.1 + traveled * 0.5, distance * 9))
  glitter = smoothstep(0.55, 0.9, swell) * (0.12 + smoothstep(0.5, 0, abs(at.x - sun.x)) * 0.9)
  color = rgb(0.1, 0.33, 0.48).mix(rgb(0.02, 0.25, 0.3), saturate(at.y * 3)) + haze * glitter
  behind
    .mix(color, inside(-at.y, pixel) * @sea)
    .mix(rgb(1, 0.96, 0.9), sail(at, traveled, pixel) * @sea)
}

fn sail(at: Vec2, traveled: F32, pixel: F32) -> F32 {
  x = (fract((at.x + traveled * 0.07) / 2.7) - 0.5) * 2.7
  inside(max(abs(abs(x) - 0.003) - (at.y + 0.05) * 0.36, at.y - 0.06), pixel)
}

// A patchwork of fields, which sinks out of sight by the sea.
fn Country.hills(self, behind: Rgb, at: Vec2, pixel: F32) -> Rgb {
  below = at.y - (0.14 - wave(at.x * 0.7 + 20) * 0.2 + @sea * 0.9 + @peaks * 0.04)
  patch = vec2(at.x * 1.6 + below * 5, below * 11 + wave(at.x * 1.1) * 1.5)
  crop = random(floor(patch.x).to_int_clamped() *% 31 +% floor(patch.y).to_int_clamped())
  field = rgb(0.2, 0.38, 0.07).mix(rgb(0.68, 0.56, 0.12), crop * crop * (1 - @peaks * 0.8))
  hedges = smoothstep(0.14, 0.04, min(fract(patch.y), fract(patch.x) * 3)) * (1 - @peaks)
  behind.mix(field.mix(rgb(0.06, 0.17, 0.06), hedges * 0.7).mix(haze, 0.13), inside(-below, pixel))
}

// Round trees in the lowlands, and firs in the mountains.
fn Country.woods(self, behind: Rgb, at: Vec2, pixel: F32) -> Rgb {
  ground = 0.42 - wave(at.x * 0.9) * 0.1 + @sea * 0.03
  var color = behind
  for row in 0..2 {
    spacing = 0.31 + F32(row) * 0.17
    slot = floor(at.x / spacing)
    size = (0.6 + random(slot.to_int_clamped() *% 2 +% row) * 0.4) * spacing
    is_planted = wave(slot * spacing * 0.6 + F32(row) * 7) > 0.5 + @sea * 0.5 - @peaks * 0.15
    from_foot = vec2(at.x - (slot + 0.5) * spacing, at.y - 0.42) / size
    leaves = noise(at * 34)
    crown = ((from_foot + vec2(0, 0.55)) * vec2(1, 0.85)).length() - 0.4 - leaves * 0.07
    oak = min(crown, max(abs(from_foot.x) - 0.04, -from_foot.y - 0.3))
    fir = abs(from_foot.x) - (from_foot.y + 1.3) * 0.24 - fract(from_foot.y * 5) * 0.06
    green = rgb(0.035, 0.14, 0.03).mix(rgb(0.015, 0.08, 0.06), @peaks)
      * (1.3 + leaves * 0.6 - from_foot.x * 2)
    if is_planted {
      color = color.mix(green, inside(shading.mix(oak, fir, @peaks) * size, pixel))
    }
  }

  bank =
    rgb(0.1, 0.24, 0.04).mix(rgb(0.7, 0.56, 0.3), @sea) * (0.85 + noise(at * vec2(5, 40)) * 0.3)
  color.mix(bank, inside(ground - at.y, pixel))
}

// The wires dip and rise between the poles.
fn telegraph(behind: Rgb, at: Vec2, pixel: F32) -> Rgb {
  span = fract(at.x / 5) - 0.5
  sag = at.y + 0.44 - sin(abs(span) * 3.1416) * 0.13
  wires = line(sag, 0.004, pixel) + line(sag - 0.06, 0.004, pixel)
  behind.mix(rgb(0.05, 0.03, 0.02), saturate(line(span * 5, 0.035, pixel * 4) + wires * 0.6))
}

fn wave(x: F32) -> F32 { noise(vec2(x, 0.5)) }

fn ridge(x: F32) -> F32 { 1 - abs(wave(x) * 2 - 1) }
