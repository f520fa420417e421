// Turns a Dish into small textures, with a pixel for each cell, and reads them back smoothly.
// Depths here are in cell widths.
import gpu
import graphics as g
import shading { Rgba, Vec2, Vec4, floor, rgba, saturate, smoothstep, transparent, vec2, vec4 }
import ../dish { Dish, fully_melted }
import ../grid { cell_count, middle, side }

// `pastes` has carrot, pea, beet and hard butter, and `liquids` has cream, gravy, oil and melted
// butter. `surface` has the depth and how much of the cell is covered, and then both again,
// blurred.
pub data Relief { pastes: g.Texture, liquids: g.Texture, surface: g.Texture }

pub fn Relief.of(edit frame: g.Frame, dish: Dish) -> Relief {
  words = gpu.Buffer.of(pack(dish))
  amounts = frame.render_to_textures(side, side, [:rgba16_float, :rgba16_float], (edit pass) => {
    pass.fill_with_output(:replace, pixel => {
      first = (pixel.row() * side + pixel.column()) * 4
      g.Output {
        color: unpack(words.items()[first], words.items()[first + 1]),
        second: unpack(words.items()[first + 2], words.items()[first + 3]),
      }
    })
  })

  (pastes, liquids) = (amounts[0], amounts[1])
  outline = frame.render_to_texture(side, side, transparent, (edit pass) => {
    pass.fill_with_alpha(:replace, pixel => measure(pastes, liquids, pixel.column(), pixel.row()))
  })

  surface = frame.render_to_texture(side, side, transparent, (edit pass) => {
    pass.fill_with_alpha(:replace, pixel => soften(outline, pixel.uv))
  })

  Relief { pastes, liquids, surface }
}

// Each cell takes four words, with two amounts in each.
fn pack(dish: Dish) -> List<u32> {
  var words = List.filled(cell_count * 4, u32(0))
  for cell, depth in dish.depths {
    if depth == 0 { continue }
    melted = dish.amount(:butter, cell) * dish.melts[cell] / fully_melted
    words[cell * 4] = pair(dish.amount(:carrot, cell), dish.amount(:pea, cell))
    words[cell * 4 + 1] = pair(dish.amount(:beet, cell), dish.amount(:butter, cell) - melted)
    words[cell * 4 + 2] = pair(dish.amount(:cream, cell), dish.amount(:gravy, cell))
    words[cell * 4 + 3] = pair(dish.amount(:oil, cell), melted)
  }

  words
}

fn pair(low: Int, high: Int) -> u32 { u32(min(low, 0xffff)) | (u32(min(high, 0xffff)) << 16) }

fn unpack(first: u32, second: u32) -> Rgba {
  rgba(F32(first & 0xffff), F32(first >> 16), F32(second & 0xffff), F32(second >> 16)) / 1000
}

pub fn total(amounts: Rgba) -> F32 { amounts.r + amounts.g + amounts.b + amounts.a }

// A cell on a shore counts as partly covered, by how its depth compares with its neighbors'. That
// puts the shore between the cells, so that it has no steps.
fn measure(pastes: g.Texture, liquids: g.Texture, x: Int, y: Int) -> Rgba {
  var deepest: F32 = 0, shallowest: F32 = 1000
  for dy in -1..=1 {
    for dx in -1..=1 {
      nearby = total(pastes.load(x +% dx, y +% dy) + liquids.load(x +% dx, y +% dy))
      (deepest, shallowest) = (max(deepest, nearby), min(shallowest, nearby))
    }
  }

  depth = total(pastes.load(x, y) + liquids.load(x, y))
  cover = max(saturate(depth / (deepest * 0.5 + 0.02)), smoothstep(0.01, 0.06, shallowest))
  rgba(depth, cover, 0, 0)
}

fn soften(outline: g.Texture, uv: Vec2) -> Rgba {
  var near = Vec2.zero(), far = Vec2.zero()
  for corner in [vec2(-1, -1), vec2(1, -1), vec2(-1, 1), vec2(1, 1)] {
    near += outline.sample(uv + corner * (0.4 / side)).rg() / 4
    far += (
      outline.sample(uv + corner * (0.6 / side)).rg()
        + outline.sample(uv + corner.rotate(vec2(1.1, 1.1)) / side).rg()
    ) / 8
  }

  rgba(near.x, near.y, far.x, far.y)
}

// `at` is in cells from the middle of the plate.
pub fn uv_of(at: Vec2) -> Vec2 { (at + (middle + 0.5)) / side }

// The depth and the cover at one place, and how each rises to the right and downward.
pub data Spot { depth: F32, slope: Vec2, cover: F32, cover_slope: Vec2 }

// A cubic spline through the sixteen nearest cells has no creases to catch the light.
pub fn Relief.spot(self, at: Vec2) -> Spot {
  corner = at.map(floor)
  (left, top) = ((corner.x + middle).to_int_clamped(), (corner.y + middle).to_int_clamped())
  (across, down) = (spline(at.x - corner.x), spline(at.y - corner.y))
  (rise_across, rise_down) = (spline_slope(at.x - corner.x), spline_slope(at.y - corner.y))
  var value = Vec2.zero(), by_x = Vec2.zero(), by_y = Vec2.zero()
  for row in 0..4 {
    for column in 0..4 {
      cell = @surface.load(left +% column -% 1, top +% row -% 1).rg()
      value += cell * (across.component(column) * down.component(row))
      by_x += cell * (rise_across.component(column) * down.component(row))
      by_y += cell * (across.component(column) * rise_down.component(row))
    }
  }

  Spot {
    depth: value.x,
    slope: vec2(by_x.x, by_y.x),
    cover: value.y,
    cover_slope: vec2(by_x.y, by_y.y),
  }
}

// The same spline for all four channels, from four samples that each blend four cells.
pub fn sample_smoothly(texture: g.Texture, at: Vec2) -> Rgba {
  corner = at.map(floor)
  (x, y) = (spline(at.x - corner.x), spline(at.y - corner.y))
  (low, high) = (vec2(x.x + x.y, y.x + y.y), vec2(x.z + x.w, y.z + y.w))
  (from, to) = (uv_of(corner - 1 + vec2(x.y, y.y) / low), uv_of(corner + 1 + vec2(x.w, y.w) / high))
  upper = texture.sample(from).mix(texture.sample(vec2(to.x, from.y)), high.x)
  lower = texture.sample(vec2(from.x, to.y)).mix(texture.sample(to), high.x)
  upper.mix(lower, high.y)
}

fn spline(t: F32) -> Vec4 {
  u = 1 - t
  vec4(u * u * u, 4 - 6 * t * t + 3 * t * t * t, 4 - 6 * u * u + 3 * u * u * u, t * t * t) / 6
}

fn spline_slope(t: F32) -> Vec4 {
  u = 1 - t
  vec4(-u * u, t * (3 * t - 4), u * (4 - 3 * u), t * t) / 2
}
