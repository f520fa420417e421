// The spoons that hold the sauces, and the utensil in the chef's hand.
import gpu
import graphics as g
import shading {
  Quad, Rgb, Rgba, Vec2, abs, direction, gray, mix, noise, rgb, saturate, sin, smoothstep, sqrt,
  vec2,
}
import ../dish { Dish }
import ../grid
import ../sauces { Sauce, portion }
import ../service { Service }
import ./glaze { Glaze }
import ./light { shadow_step }
import ./plate { Plate, gold, navy }
import ./shapes { Area, inside, line, rounded_box }

type Shape = spoon | spoon_back | cone | skewer | mark

// `at` is the middle of its bowl or its tip, in CSS pixels. `size` is half the length of a spoon's
// bowl, and `lift` is how far it is above the table, in sizes. `load` is how full of sauce it is.
pub data Piece {
  shape: Shape,
  at: Vec2,
  size: F32,
  toward_handle: Vec2,
  lift: F32,
  sauce: Glaze,
  load: F32,
}

// A serving spoon lies along its button, or stands up in a tall one.
pub fn serving_spoon(dish: Dish, sauce: Sauce, area: Area) -> Piece {
  is_upright = area.size.y > area.size.x
  (length, width) = if is_upright { (area.size.y, area.size.x) } else { (area.size.x, area.size.y) }
  size = min(width * 0.58, length / 6.2)
  toward_handle = if is_upright { vec2(0, 1) } else { vec2(1, 0) }
  Piece {
    shape: :spoon,
    at: area.center - toward_handle * (size * 1.9),
    size,
    toward_handle,
    lift: 0.1,
    sauce: Glaze.pure(sauce),
    load: F32(dish.on_spoon(sauce)) / portion,
  }
}

pub fn in_hand(service: Service, plate: Plate) -> Piece? {
  at = (try service.hand).to_f32()
  if at.length() > grid.plate_radius + 10 { return none }
  has_sauce = service.dish.on_spoon(service.sauce) > 0
  (shape, load): (Shape, F32) = match service.tool {
    :spoon => (:spoon, if has_sauce { 0.6 } else { 0 })
    :swoosh => (:spoon_back, 0)
    :dot => (:cone, if has_sauce { 1 } else { 0 })
    :skewer => (:skewer, 0)
    :scoop => (:spoon, 0)
    :tip => (:mark, 0)
  }

  Piece {
    shape,
    at: plate.center + at * plate.scale,
    size: plate.scale * 7.5,
    toward_handle: direction(0.7 - at.x * 0.004),
    lift: if service.stroke is none { 0.75 } else { 0.2 },
    sauce: Glaze.pure(service.sauce),
    load,
  }
}

pub fn draw(edit pass: g.RenderPass, pieces: [Piece], pixel_width: F32) {
  if pieces.is_empty() { return }
  buffer = gpu.Buffer.of(pieces)
  pass.draw_quads(
    buffer,
    :multiply,
    piece => piece.quad(),
    (pixel, piece) => piece.shadow_at(pixel.position_2d()),
  )
  pass.draw_quads(
    buffer,
    :alpha,
    piece => piece.quad(),
    (pixel, piece) => piece.color_at(piece.local(pixel.position_2d()), pixel_width / piece.size),
  )
}

fn Piece.quad(self) -> Quad {
  Quad.stroke(@at, @at + @toward_handle * (@size * 4.8), @size * 2)
}

// In sizes from the bowl, with x along the handle.
fn Piece.local(self, place: Vec2) -> Vec2 {
  (place - @at).rotate(vec2(@toward_handle.x, -@toward_handle.y)) / @size
}

fn Piece.shadow_at(self, place: Vec2) -> Rgba {
  blur = 0.07 + @lift * 0.2
  distance = @outline(@local(place - shadow_step * (@size * (@lift + 0.05))))
  gray(1 - smoothstep(blur, -blur, distance) * (0.5 - @lift * 0.3)).opaque()
}

fn Piece.outline(self, at: Vec2) -> F32 {
  match @shape {
    :spoon | :spoon_back => min((in_bowl(at).length() - 1) * 0.7, handle(at))
    :cone => max(abs(at.y) - cone_width(at.x), (at - vec2(2.1, 0)).length() - 2.1)
    :skewer => max(abs(at.y) - min(at.x * 0.06, 0.055), abs(at.x - 2.7) - 2.7)
    :mark => min(abs(at.length() - 0.7) - 0.13, at.length() - 0.3)
  }
}

// The bowl is egg-shaped. This squashes it into a circle of radius 1.
fn in_bowl(at: Vec2) -> Vec2 { vec2(at.x, at.y / (0.7 + shading.clamp(at.x, -1, 1) * 0.08)) }

fn handle_width(x: F32) -> F32 {
  0.075 + smoothstep(1.4, 0.8, x) * 0.1 + smoothstep(2, 4.6, x) * 0.13
}

fn handle(at: Vec2) -> F32 {
  rounded_box(at - vec2(2.8, 0), vec2(2, handle_width(at.x)), handle_width(at.x))
}

fn cone_width(x: F32) -> F32 { 0.04 + max(x, 0) * 0.19 * smoothstep(5.6, 2.4, x) }

fn Piece.color_at(self, at: Vec2, pixel: F32) -> Rgba {
  color = match @shape {
    :spoon | :spoon_back => @spoon_at(at, pixel)
    :cone => @cone_at(at, pixel)
    :skewer => rgb(0.62, 0.4, 0.17) * (1 - at.y * 7)
    :mark => @mark_at(at, pixel)
  }

  color.with_alpha(inside(@outline(at), pixel))
}

fn Piece.spoon_at(self, at: Vec2, pixel: F32) -> Rgb {
  bowl = in_bowl(at)
  radius = bowl.length()
  hollow: F32 = if @shape == :spoon {
    mix(0.75, -0.9, smoothstep(0.88, 0.98, radius))
  } else {
    -0.8
  }

  slope = if radius < 1 {
    bowl * (hollow * (0.4 + radius * radius * 0.6))
  } else {
    vec2(sin(at.x * 1.6) * 0.2, -at.y / handle_width(at.x) * 0.7)
  }

  metal = silver(slope.rotate(@toward_handle))
  if @load == 0 { return metal }

  // The heap shrinks as the spoon empties.
  heap = bowl / (0.18 + sqrt(@load) * 0.72) * (1 + (noise(at * 2.5) - 0.5) * @sauce.grain * 0.22)
  edge = heap.length()
  dome = heap * (-0.42 / sqrt(max(1 - edge * edge, 0.08)))
  sauce = @sauce.lit(gray(0.6), dome.rotate(@toward_handle), at * 7)
  (metal * (1 - smoothstep(1.25, 0.95, edge) * 0.35)).mix(sauce, inside((edge - 1) * 0.5, pixel))
}

// A paper cone, with the sauce showing through toward its tip.
fn Piece.cone_at(self, at: Vec2, pixel: F32) -> Rgb {
  normal = light.normal_of(vec2(0, -at.y / cone_width(at.x) * 0.9).rotate(@toward_handle))
  showing = @load * smoothstep(3.4, 0.4, at.x + at.y * 0.8)
  seam = line(at.x + at.y * 2 - 2.2, 0.05, pixel * 2)
  rgb(0.86, 0.8, 0.66).mix(@sauce.color_on(gray(0.8)), showing)
    * (light.diffuse(normal) - seam * 0.2)
}

// Tip has no utensil, so a ring and a pip stand in. Gold with a navy edge shows on light and dark.
fn Piece.mark_at(self, at: Vec2, pixel: F32) -> Rgb {
  navy.mix(gold * 1.3, inside(@outline(at) + 0.06, pixel))
}

// Polished metal has no color of its own. It mirrors the bright window and the dark paneling.
fn silver(slope: Vec2) -> Rgb {
  normal = light.normal_of(slope)
  facing = normal.xy().dot(vec2(-0.4, -0.9))
  bands = saturate(0.52 + facing * 0.55 + sin(facing * 9 + 1) * 0.2)
  rgb(0.05, 0.04, 0.045).mix(rgb(0.8, 0.83, 0.88), bands) + light.reflection(normal, 0.1) * 0.35
}
