// The chef's specials. The first three each fill one passenger's order, and the rest are for show.
import vectors { vec2 }
import ./heat { Warmth }
import ./orders { first_table }
import ./railway { Line }
import ./sauces { Sauce }
import ./script { Script, arc, polar }

pub table Recipe | label: Str      | line: Line | warmth: Warmth {
  comets         | "Two comets"    | :meadow    | :cold
  crater         | "Crater lake"   | :alpine    | :cold
  sunflower      | "Sunflower"     | :coast     | :warm
  millpond       | "The millpond"  | :alpine    | :cold
  engine         | "Full steam"    | :alpine    | :cold
  folly          | "Tempting fate" | :coast     | :hot
}

pub fn Recipe.script(self) -> Script {
  var script = Script()
  script.give(:fresh_plate)
  script.give(:take_order(first_table(@line)))
  script.give(:pick_warmth(@warmth))
  match self {
    :comets => plate_comets(edit script)
    :crater => plate_crater(edit script)
    :sunflower => plate_sunflower(edit script)
    :millpond => plate_millpond(edit script)
    :engine => plate_engine(edit script)
    :folly => plate_folly(edit script)
  }

  script.give(:leave)
  script
}

fn plate_comets(edit script: Script) {
  script.pick_up(:swoosh, :carrot)
  script.draw(arc(27.0, 165.0, 325.0, end_radius: 37.0), hold: 12)
  script.pick_up(:swoosh, :pea)
  script.draw(arc(27.0, -15.0, 145.0, end_radius: 37.0), hold: 12)

  // Each comet has a trail of dots, which get smaller as they wind toward the middle.
  for (sauce, turn) in [(Sauce.beet, 0.0), (:cream, 180.0)] {
    script.pick_up(:dot, sauce)
    for (radius, degrees, ticks) in [
      (7.0, 190.0, 70), (15.0, 258.0, 34), (21.5, 291.0, 18), (27.0, 312.0, 4),
    ] {
      script.dab(polar(radius, degrees + turn), ticks)
    }
  }

  script.pick_up(:dot, :oil)
  for turn in [0.0, 180.0] {
    for (degrees, ticks) in [(106.0, 8), (124.0, 16), (144.0, 26)] {
      script.dab(polar(39.0, degrees + turn), ticks)
    }
  }
}

// The lake is small, and has time to settle, so that it moves little on the ride.
fn plate_crater(edit script: Script) {
  script.pick_up(:spoon, :carrot)
  script.draw(arc(22.0, -90.0, 275.0))
  script.pick_up(:spoon, :gravy)
  script.dab(vec2(0.0, 0.0), 130)
  script.pick_up(:dot, :beet)
  for k in 0..12 { script.dab(polar(39.0, F64(k) * 30.0), 36) }
  script.pick_up(:skewer, :beet)
  script.draw(arc(39.0, -12.0, 350.0))
  script.wait(180)
}

// The butter is melted on a hot plate, so that it has found its level before it leaves.
fn plate_sunflower(edit script: Script) {
  script.pick_up(:spoon, :pea)
  script.draw(arc(14.0, 0.0, 365.0))
  script.pick_up(:spoon, :butter)
  script.dab(vec2(0.0, 0.0), 18)
  script.give(:pick_warmth(:hot))
  script.pick_up(:swoosh, :carrot)
  for k in 0..6 {
    script.draw(arc(31.0, F64(k) * 60.0, F64(k) * 60.0 + 48.0, end_radius: 46.0), hold: 6)
  }

  script.pick_up(:dot, :beet)
  for k in 0..6 { script.dab(polar(14.0, F64(k) * 60.0 + 30.0)) }
  script.give(:pick_warmth(:warm))
}

// This dam is softer than the crater's, and it's filled to the brim.
fn plate_millpond(edit script: Script) {
  script.pick_up(:spoon, :pea)
  script.draw(arc(23.0, 90.0, 455.0))
  script.pick_up(:spoon, :gravy)
  script.dab(vec2(0.0, 0.0), 330)
  script.pick_up(:dot, :cream)
  for k in 0..9 { script.dab(polar(38.0, F64(k) * 40.0), 22) }
  script.pick_up(:dot, :carrot)
  for k in 0..9 { script.dab(polar(38.0, F64(k) * 40.0 + 20.0)) }
}

fn plate_engine(edit script: Script) {
  script.pick_up(:spoon, :pea)
  script.draw([vec2(-14.0, -1.0), vec2(27.0, -1.0), vec2(27.0, 6.0), vec2(-14.0, 6.0)])
  script.draw([vec2(20.0, -2.0), vec2(20.0, -14.0)])
  script.pick_up(:spoon, :carrot)
  script.draw([vec2(-31.0, -13.0), vec2(-31.0, 6.0), vec2(-15.0, 6.0), vec2(-15.0, -13.0)])
  script.draw([vec2(-35.0, -14.0), vec2(-11.0, -14.0)])
  script.pick_up(:dot, :beet)
  for (x, ticks) in [(-23.0, 90), (-7.0, 90), (9.0, 30), (21.0, 30)] {
    script.dab(vec2(x, 17.0), ticks)
  }

  script.pick_up(:dot, :butter)
  script.dab(vec2(34.0, 0.0))
  script.pick_up(:dot, :gravy)
  script.draw([vec2(-30.0, 28.0), vec2(31.0, 28.0)])
  script.pick_up(:dot, :cream)
  for (x, y, ticks) in [(16.0, -25.0, 14), (5.0, -31.0, 35), (-11.0, -32.0, 70)] {
    script.dab(vec2(x, y), ticks)
  }
}

// Nothing holds any of this back.
fn plate_folly(edit script: Script) {
  for (sauce, degrees) in [(Sauce.gravy, -90.0), (:oil, 30.0), (:cream, 150.0)] {
    script.pick_up(:spoon, sauce)
    script.dab(polar(22.0, degrees), 95)
  }

  script.pick_up(:dot, :beet)
  for k in 0..12 { script.dab(polar(22.0, F64(k) * 30.0), 14) }
  script.pick_up(:skewer, :beet)
  script.draw(arc(22.0, -15.0, 355.0))
  script.pick_up(:spoon, :butter)
  script.dab(vec2(0.0, 0.0), 25)
}
