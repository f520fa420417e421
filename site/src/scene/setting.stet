// The rest of the passenger's table. The wine swings and the olives roll with every lean, which
// shows at a glance which way is downhill.
import gpu
import graphics as g
import shading {
  Quad, Rgb, Rgba, Vec2, direction, exp, gray, rgb, saturate, smoothstep, sqrt, vec2, white,
}
import ./light { shadow_step }
import ./plate { china, gold, navy }
import ./shapes { Area, inside, line }

// Places are in radii of the glass or the saucer, from its middle.
data Swing { at: Vec2 = Vec2.zero(), velocity: Vec2 = Vec2.zero() }
data Olive { at: Vec2, velocity: Vec2 = Vec2.zero(), is_black: Bool }

pub type Setting { wine: Swing = Swing {}, olives: List<Olive> }

const olive_radius = 0.18
const saucer_well = 0.8

pub fn Setting.new() -> Setting {
  Setting {
    olives: List.filled_by(5, k => Olive {
      at: direction(F32(k) * 1.257) * 0.32,
      is_black: k % 3 == 1,
    }),
  }
}

pub fn Setting.tick(edit self, lean: Vec2, seconds: F32) {
  @wine.velocity += ((lean * 0.75 - @wine.at) * 55 - @wine.velocity * 2.2) * seconds
  @wine.at += @wine.velocity * seconds
  for edit olive in @olives { olive.roll(lean, seconds) }
  for i in 1..@olives.size {
    for j in 0..i { @keep_apart(i, j) }
  }
}

// The saucer is slightly hollow, so on a level table they gather in the middle.
fn Olive.roll(edit self, lean: Vec2, seconds: F32) {
  @velocity += (lean * 13 - @at * 1.1 - @velocity * 1.3) * seconds
  @at += @velocity * seconds
  if @at.length() > saucer_well - olive_radius {
    outward = @at.normalize_or_zero()
    @at = outward * (saucer_well - olive_radius)
    @velocity -= outward * (max(@velocity.dot(outward), 0) * 1.4)
  }
}

fn Setting.keep_apart(edit self, i: Size, j: Size) {
  between = @olives[j].at - @olives[i].at
  overlap = 2 * olive_radius - between.length()
  if overlap <= 0 { return }
  apart = between.normalize_or_zero()
  closing = max((@olives[i].velocity - @olives[j].velocity).dot(apart), 0)
  for (olive, way) in [(i, -apart), (j, apart)] {
    @olives[olive].at += way * (overlap / 2)
    @olives[olive].velocity += way * (closing * 0.65)
  }
}

// ## Drawing

type Kind = glass | saucer | green_olive | black_olive
data Thing { kind: Kind, at: Vec2, radius: F32 }

// The glass stands in the top half of the area, and the saucer in the bottom half.
pub fn Setting.draw(self, edit pass: g.RenderPass, area: Area, pixel_width: F32) {
  radius = min(area.size.x * 0.4, area.size.y * 0.2)
  saucer = area.center + vec2(0.1, 1.3) * radius
  dishes = [
    Thing { kind: :glass, at: area.center - vec2(0.1, 1.4) * radius, radius: radius * 0.85 },
    Thing { kind: :saucer, at: saucer, radius },
  ]
  olives = @olives.map(olive => Thing {
    kind: if olive.is_black { :black_olive } else { :green_olive },
    at: saucer + olive.at * radius,
    radius: olive_radius * radius,
  })

  draw_things(edit pass, dishes, @wine.at, pixel_width)
  draw_things(edit pass, olives, @wine.at, pixel_width)
}

fn draw_things(edit pass: g.RenderPass, things: [Thing], wine: Vec2, pixel_width: F32) {
  buffer = gpu.Buffer.of(things)
  pass.draw_quads(
    buffer,
    :multiply,
    thing => Quad.square(thing.at, thing.radius * 2.2),
    (pixel, thing) => thing.shadow_at(thing.local(pixel), wine).opaque(),
  )
  pass.draw_quads(
    buffer,
    :alpha,
    thing => Quad.square(thing.at, thing.radius * 1.1),
    (pixel, thing) => thing.color_at(thing.local(pixel), wine, pixel_width / thing.radius),
  )
}

fn Thing.local(self, pixel: g.Fragment) -> Vec2 { (pixel.position_2d() - @at) / @radius }

fn Thing.shadow_at(self, at: Vec2, wine: Vec2) -> Rgb {
  match @kind {
    :glass => {
      // Light comes through the wine, and leaves a red glow in the glass's shadow.
      from_bowl = at - shadow_step * 0.85
      glow = smoothstep(0.8, 0.3, (from_bowl - wine).length())
      (gray(1 - smoothstep(1.1, 0.85, from_bowl.length()) * 0.2)).mix(rgb(1, 0.3, 0.3), glow * 0.8)
    }
    :saucer => gray(1 - smoothstep(1.12, 0.88, (at - shadow_step * 0.14).length()) * 0.5)
    else => gray(1 - smoothstep(1.4, 0.6, (at - shadow_step * 0.5).length()) * 0.45)
  }
}

fn Thing.color_at(self, at: Vec2, wine: Vec2, pixel: F32) -> Rgba {
  match @kind {
    :glass => glass_at(at, wine, pixel)
    :saucer => saucer_at(at, pixel)
    :green_olive => olive_at(at, rgb(0.27, 0.3, 0.025), pixel)
    :black_olive => olive_at(at, rgb(0.04, 0.012, 0.03), pixel)
  }
}

fn glass_at(at: Vec2, wine: Vec2, pixel: F32) -> Rgba {
  radius = at.length()
  wall = smoothstep(0.6, 1, radius)
  glints = light.reflection(light.normal_of(at * (wall * 0.5)), 0.06)
  rim = line(radius - 0.97, 0.035, pixel)
  glass = white.with_alpha(saturate(0.08 + wall * wall * 0.25 + rim * 0.6 + glints.g * wall * 0.45))

  // Wine is darkest where it's deepest, which is over the stem.
  from_wine = (at - wine).length() / 0.7
  depth = sqrt(max(1 - from_wine * from_wine, 0)) * (1 - radius * 0.6)
  claret = (rgb(0.5, 3.4, 2.6) * -(1 + depth * 0.9) - depth * 1.5).map(exp)
  surface =
    claret + light.reflection(light.normal_of((wine - at) * from_wine.powi(3) * 0.9), 0.08) * 0.3
  color = glass.mix(surface.opaque(), inside((from_wine - 1) * 0.7, pixel) * (1 - rim))
  color.rgb().with_alpha(color.a * inside(radius - 1, pixel))
}

fn saucer_at(at: Vec2, pixel: F32) -> Rgba {
  radius = at.length()
  slope = at * (0.12 + smoothstep(0.66, 0.78, radius) * smoothstep(0.88, 0.8, radius) * 0.45)
  color =
    china.mix(navy, line(radius - 0.91, 0.07, pixel)).mix(gold, line(radius - 0.99, 0.03, pixel))
  (color * light.diffuse(light.normal_of(slope))).with_alpha(inside(radius - 1, pixel))
}

fn olive_at(at: Vec2, skin: Rgb, pixel: F32) -> Rgba {
  normal = light.normal_of(at * (-0.8 / sqrt(max(1 - at.length_squared(), 0.05))))
  (skin * light.diffuse(normal) + light.reflection(normal, 0.15) * 0.4).with_alpha(
    inside(at.length() - 1, pixel)
  )
}
