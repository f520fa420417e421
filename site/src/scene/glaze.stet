// How a mixture of sauces looks.
import shading { Rgb, Rgba, Vec2, exp, ln, noise, rgb, rgba, sqrt, srgb, vec2 }
import ../sauces { Sauce }
import ./light
import ./relief { total }

// Pigments mix by the light that each one absorbs. Beet and cream then make pink, and not gray.
const carrot = absorption(0xf07a10)
const pea = absorption(0x74ad28)
const beet = absorption(0x8c0a3c)
const hard_butter = absorption(0xfbe48a)
const cream = absorption(0xffeec4)
const gravy = absorption(0x5c2a08)
const oil = absorption(0x3a6008)
const melted_butter = absorption(0xf5bd1e)

fn absorption(hex: u32) -> Rgb { srgb(hex).map(amount => -ln(amount)) }

// `opacity` is how much it hides of what's under it, and `grain` is the share that's puree.
pub data Glaze { absorbs: Rgb, opacity: F32, grain: F32 }

// The amounts are as in a Relief, and `at` is in cells.
pub fn Glaze.of(pastes: Rgba, liquids: Rgba, at: Vec2) -> Glaze {
  // Squaring the shares lets the main sauce show, and the noise marbles two that are nearly equal.
  swirl = noise(at * 0.13 + noise(at * 0.11) * 2.5) * 0.26 + 0.87
  paste_shares = pastes * rgba(swirl, 2 - swirl, 2.8, 1)
  liquid_shares = liquids * rgba(2.2 * swirl, 1.9 * (2 - swirl), 2.6, 1.4 * swirl)
  (p, l) = (paste_shares * paste_shares, liquid_shares * liquid_shares)
  whole = total(p) + total(l) + 1e-12
  absorbs = carrot * p.r
    + pea * p.g
    + beet * p.b
    + hard_butter * p.a
    + cream * l.r
    + gravy * l.g
    + oil * l.b
    + melted_butter * l.a
  hiding = total(pastes * rgba(2.4, 2.4, 2.8, 4)) + total(liquids * rgba(9, 4.4, 5.5, 3))
  Glaze { absorbs: absorbs / whole, opacity: 1 - exp(-hiding), grain: (p.r + p.g) / whole }
}

// One sauce by itself, too deep to see through.
pub fn Glaze.pure(sauce: Sauce) -> Glaze {
  Glaze { absorbs: pigment(sauce), opacity: 1, grain: if sauce.texture == :puree { 1 } else { 0 } }
}

table pigment(sauce: Sauce) -> Rgb {
  :carrot => carrot
  :pea    => pea
  :beet   => beet
  :cream  => cream
  :gravy  => gravy
  :oil    => oil
  :butter => hard_butter
}

// Its color before any light or shade, where it lies on `under`.
pub fn Glaze.color_on(self, under: Rgb) -> Rgb {
  // A film of liquid is clearer and brighter, so that gravy goes amber and not gray.
  film = @absorbs * @absorbs * (1.3 / (max(@absorbs.g, @absorbs.b) + 1e-6))
  (under.map(ln) * (1 - @opacity) - film.mix(@absorbs, max(@opacity, @grain)) * @opacity).map(exp)
}

// The same once it's lit, where its surface has this slope.
pub fn Glaze.lit(self, under: Rgb, slope: Vec2, at: Vec2) -> Rgb {
  lumps = vec2(noise(at * 1.5), noise(at * 1.5 + 40)) - 0.5
  normal = light.normal_of(slope + lumps * (@grain * 0.16))
  color = @color_on(under)

  // Light that goes in on the window's side glows out of the other.
  shade = light.diffuse(normal)
  body = color * shade + color * color * (max(1 - shade, 0) * 0.55)

  // It takes only a little puree to dull a glaze.
  dullness = min(@grain * 5, 1)
  body
    + rgb(1, 0.85, 0.6) * (light.sheen(normal, at) * (1 - dullness))
    + light.reflection(normal, 0.06 + dullness * 0.16) * (0.7 - dullness * 0.48)
}
