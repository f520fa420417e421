// The side of the dining car, and the light that comes through its windows.
import gpu
import graphics as g
import shading {
  Quad, Rgb, Vec2, abs, direction, exp, fract, noise, rgb, sin, smoothstep, vec2, white,
}
import ../flow { Tilt }
import ../service { Service }
import ./landscape { Country }
import ./shapes { Area, inside, line, rounded_box }

// `lean` follows the table's tilt, as a slope. `dark` is 1 in a tunnel.
pub data Carriage {
  country: Country = Country.of(:meadow),
  traveled: F32 = 0,
  speed: F32 = ambling,
  lean: Vec2 = Vec2.zero(),
  dark: F32 = 0,
}

const ambling = 0.8
const full_speed = 4

// An F32 gets coarse as it grows, so the landscape starts over, after about an hour.
const whole_distance = 4000

pub fn Carriage.tick(edit self, service: Service, seconds: F32) {
  @lean = if service.phase is :riding(_) {
    slope_of(service.tilt())
  } else {
    @lean * (1 - seconds * 8)
  }

  @country += (Country.of(service.line()) - @country) * (seconds * 3)

  // The brakes are on whenever the table leans forward.
  pace: F32 = if service.phase is :riding(_) {
    full_speed * smoothstep(0.22, 0.02, @lean.x)
  } else {
    ambling
  }

  @speed += (pace - @speed) * seconds * 1.5
  @traveled = shading.modulo(@traveled + @speed * seconds, whole_distance)

  is_in_tunnel =
    service.phase is :riding(tick) and service.line().stretch_at(tick)?.0.is_tunnel == true
  @dark = shading.saturate(@dark + (if is_in_tunnel { seconds } else { -seconds }) * 3)
}

pub fn slope_of(tilt: Tilt) -> Vec2 { vec2(F32(tilt.x), F32(tilt.y)) / 1000 }

// ## The light on the table

// Sunlight falls in a slanting patch from each window, and trees flicker across it. In a tunnel
// there's only the table lamp. This multiplies whatever is on the table.
pub fn Carriage.light_at(self, place: Vec2, wall: Area, lamp: Vec2) -> Rgb {
  from_sill = (place - wall.center) / wall.size.y - vec2(0, 0.5)
  along = from_sill.x - from_sill.y * (0.42 + @lean.x * 1.5)
  softness = 0.04 + from_sill.y * 0.05
  patch = smoothstep(softness, -softness, abs(across_pane(along)) - pane.x + 0.1)
    * smoothstep(0.05, 0.3, from_sill.y) * smoothstep(0.5, -0.5, from_sill.y - 3.4 - @lean.y * 8)
  foliage = noise(vec2(along * 0.55 + @traveled * 0.5, from_sill.y * 0.3)) * 0.75
    + noise(vec2(along * 2.4 + @traveled * 2.2, from_sill.y * 1.6)) * 0.25
  sun = patch * smoothstep(0.25, 0.45, foliage + @country.sea * 0.25)
  day = rgb(0.89, 0.89, 0.9).mix(rgb(1, 0.99, 0.97), sun) * (1 - exp(-from_sill.y * 9) * 0.55)

  pool = exp(-((place - lamp) / (wall.size.y * 2.5)).length_squared())
  day.mix(rgb(0.035, 0.035, 0.07) + rgb(0.96, 0.76, 0.5) * pool, @dark)
}

// ## The wall

// These are in heights of the wall. `pane` is half of a window's size.
const pane = vec2(1.62, 0.37)
const pane_spacing = 3.6

const mahogany = rgb(0.115, 0.026, 0.012)
const brass = rgb(0.75, 0.48, 0.14)
const velvet = rgb(0.22, 0.008, 0.03)

// How far x is from the middle of the nearest window.
fn across_pane(x: F32) -> F32 { (fract(x / pane_spacing + 0.5) - 0.5) * pane_spacing }

pub fn Carriage.draw_wall(self, edit pass: g.RenderPass, wall: Area, pixel_width: F32) {
  pass.draw_quads(
    gpu.Buffer.of([wall]),
    :alpha,
    area => Quad.rectangle(area.center, area.size, 0),
    (pixel, area) => @wall_at(
      (pixel.position_2d() - area.center) / area.size.y,
      pixel_width / area.size.y,
    ).opaque(),
  )
}

fn Carriage.wall_at(self, at: Vec2, pixel: F32) -> Rgb {
  in_pane = vec2(across_pane(at.x), at.y + 0.03)
  opening = rounded_box(in_pane, pane, 0.12)
  frame = brass * (0.65 + sin(opening * 130 + 1) * 0.35 + sin(at.x * 2.3) * 0.15)
  indoors = paneling(at, pixel).mix(frame, inside(opening - 0.032, pixel))
  lighting = white.mix(rgb(0.6, 0.42, 0.28), @dark)
  color = (indoors * lighting).mix(@outside(at, pixel), inside(opening, pixel))
  cloth = @curtain(at, pixel)
  color.mix(cloth.rgb() * lighting, cloth.a)
}

// When the car leans toward the window, the horizon rises in it.
fn Carriage.outside(self, at: Vec2, pixel: F32) -> Rgb {
  view = (at - vec2(0, @lean.y * 0.75 - 0.04)).rotate(direction(@lean.x * 0.22)) * 1.25
  lamps =
    (vec2(fract((at.x + @traveled * 2.5) / 7) * 7 - 3.5, at.y + 0.12) * vec2(0.25, 1)).length()
  bricks = noise(vec2(at.x * 0.5 + @traveled * 2, at.y * 26))
  tunnel = rgb(0.02, 0.014, 0.01) * (0.4 + bricks)
    + rgb(1, 0.55, 0.15) * (0.0012 / (lamps * lamps + 0.0008))
  @country.color_at(view, @traveled, pixel * 1.25).mix(tunnel, @dark)
}

fn paneling(at: Vec2, pixel: F32) -> Rgb {
  grain = noise(vec2(at.x * 1.5, at.y * 60)) * 0.5 + noise(vec2(at.x * 5, at.y * 150)) * 0.25
  sill = smoothstep(0.41, 0.43, at.y) * smoothstep(0.5, 0.44, at.y)
  (mahogany * (0.55 + grain + sill * 1.1)).mix(brass * 0.6, line(at.y - 0.41, 0.008, pixel))
}

// A curtain hangs between each two windows, tied at the waist. It swings as the train brakes.
fn Carriage.curtain(self, at: Vec2, pixel: F32) -> shading.Rgba {
  x = across_pane(at.x + pane_spacing / 2) - (at.y + 0.5) * @lean.x * 0.8
  half_width = 0.13 + smoothstep(0.2, -0.7, at.y) * 0.36 + smoothstep(0.14, 0.5, at.y) * 0.09
  folds = sin(x / half_width * 13)
  color = (velvet * (0.85 + folds * 0.5)).mix(brass * 0.8, line(at.y - 0.16, 0.035, pixel))
  color.with_alpha(inside(max(abs(x) - half_width, at.y - 0.41 - folds * 0.008), pixel))
}
