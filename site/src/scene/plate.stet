// The railway's china, with the sauce on it and the stains around it.
import gpu
import graphics as g
import math { tau }
import shading {
  Quad, Rgb, Rgba, Vec2, abs, exp, fract, noise, rgb, saturate, smoothstep, sqrt, vec2, white,
}
import ../grid { middle, plate_radius, rim_radius, well_radius }
import ./glaze { Glaze }
import ./light { shadow_step }
import ./relief { Relief, sample_smoothly, uv_of }
import ./shapes { Area, inside, line }

pub const china = rgb(0.87, 0.88, 0.88)
pub const navy = rgb(0.012, 0.03, 0.1)
pub const gold = rgb(0.72, 0.46, 0.12)

// `scale` is the width of a cell, in CSS pixels, and `lean` is the slope of the table.
pub data Plate { center: Vec2, scale: F32, lean: Vec2 = Vec2.zero() }

pub fn Plate.filling(area: Area) -> Plate {
  Plate { center: area.center, scale: area.size.x / (2 * plate_radius) }
}

pub fn Plate.toward(self, goal: Plate, share: F32) -> Plate {
  Plate {
    ..goal,
    center: @center.mix(goal.center, share),
    scale: shading.mix(@scale, goal.scale, share),
  }
}

// From a place on the page to cells from the middle of the plate. A leaning plate slides a little
// way downhill, and its low side looks smaller because it's farther away.
pub fn Plate.to_cells(self, place: Vec2) -> Vec2 {
  seen = (place - @center) / @scale - @lean * 22
  seen / (1 - seen.dot(@lean) * 0.0035)
}

// `pixel_width` is in CSS pixels.
pub fn Plate.draw(self, edit pass: g.RenderPass, relief: Relief, pixel_width: F32) {
  plates = gpu.Buffer.of([self])
  pass.draw_quads(
    plates,
    :multiply,
    plate => plate.quad(),
    (pixel, plate) => tint_on_cloth(relief, plate.to_cells(pixel.position_2d())).opaque(),
  )
  pass.draw_quads(
    plates,
    :alpha,
    plate => plate.quad(),
    (pixel, plate) => color_at(
      relief,
      plate.to_cells(pixel.position_2d()),
      plate.lean,
      pixel_width / plate.scale,
    ),
  )
}

fn Plate.quad(self) -> Quad {
  Quad.square(@center, @scale * middle * (1 + @lean.length() * 0.3))
}

// The plate's shadow, and whatever has soaked into the linen.
fn tint_on_cloth(relief: Relief, at: Vec2) -> Rgb {
  shadow = smoothstep(5, -5, (at - shadow_step * 5).length() - plate_radius) * 0.45
    + smoothstep(2.5, -1, at.length() - plate_radius) * 0.25
  if at.length() < plate_radius - 1 { return white }

  // A stain creeps along the threads, so its edge is ragged.
  threads = vec2(noise(at * vec2(0.4, 2.6)), noise(at * vec2(2.6, 0.4))) - 0.5
  wet = smoothstep(0.04, 0.3, relief.surface.sample(uv_of(at + threads * 1.2)).a)
  source = at + threads * 1.2
  glaze =
    Glaze.of(sample_smoothly(relief.pastes, source), sample_smoothly(relief.liquids, source), at)
  (-(glaze.absorbs * 0.3 + 0.12) * wet).map(exp) * (1 - shadow)
}

fn color_at(relief: Relief, at: Vec2, lean: Vec2, pixel: F32) -> Rgba {
  radius = at.length()
  on_plate = inside(radius - plate_radius - 0.5, pixel)
  floor_slope = at.normalize_or_zero() * china_slope(radius) - lean * 0.4
  spot = relief.spot(at)
  shade = shadow_on(relief, at, spot.depth)
  bare = lit_china(at, floor_slope, pixel) * shade
  covered = saturate(0.5 + (spot.cover - 0.45) / (spot.cover_slope.length() * pixel + 1e-4))
  if covered == 0 { return bare.with_alpha(on_plate) }

  // However thin a sauce is, it curls down to meet the china.
  shore = saturate((spot.cover - 0.45) / 0.55)
  curl = spot.cover_slope * ((1 - shore) / sqrt(shore + 0.08) * 1.1)
  glaze = Glaze.of(sample_smoothly(relief.pastes, at), sample_smoothly(relief.liquids, at), at)

  // The depth jumps at the lip, where the floor drops to the cloth, but the surface doesn't.
  slope = (spot.slope + curl) * smoothstep(1, 4, abs(radius - plate_radius - 0.5))
    + floor_slope * (on_plate * 0.6)
  sauce = glaze.lit(pattern_at(at, pixel), slope, at) * (shade * (0.8 + 0.2 * sqrt(shore)))

  // Off the plate, only what the linen can't drink up lies on top of it.
  heaped = covered * smoothstep(0.4, 1.6, spot.depth)
  sauce.mix(bare, (1 - covered) * on_plate).with_alpha(max(on_plate, heaped))
}

// Sauce shades what's lower than itself, most of all on the side away from the window.
fn shadow_on(relief: Relief, at: Vec2, depth: F32) -> F32 {
  near = relief.surface.sample(uv_of(at - shadow_step * 0.8)).b - depth
  far = relief.surface.sample(uv_of(at - shadow_step * 2.4)).b - depth
  1 - 0.24 * (1 - exp(-max(near, 0) * 2.2)) - 0.2 * smoothstep(0.3, 3.5, far)
}

// The well curves up to the rim, whose lip then rolls over.
fn china_slope(radius: F32) -> F32 {
  climb = saturate((radius - well_radius) / (rim_radius - well_radius))
  climb * (1 - climb) * 1.1
    - smoothstep(plate_radius - 1.4, plate_radius + 0.8, radius) * 1.1
    + radius * 0.0012
}

fn lit_china(at: Vec2, slope: Vec2, pixel: F32) -> Rgb {
  normal = light.normal_of(slope)
  pattern_at(at, pixel) * light.diffuse(normal) + light.reflection(normal, 0.08) * 0.16
}

// The rim has a navy band between gold lines, with sleepers across it like a railway track.
fn pattern_at(at: Vec2, pixel: F32) -> Rgb {
  radius = at.length()
  along = (fract(at.y.atan2(at.x + 1e-6) / F32(tau) * 120) - 0.5) * (radius * F32(tau) / 120)
  band = line(radius - 56.6, 3.6, pixel)
  sleepers = line(along, 0.45, pixel) * line(radius - 56.6, 2.2, pixel)
  rails = line(abs(radius - 56.6) - 0.6, 0.2, pixel)
  edging = line(radius - 53.7, 0.25, pixel) + line(radius - 59.9, 0.7, pixel)
  china.mix(navy, band).mix(gold, saturate(sleepers + rails + edging))
}
