// Draws the whole picture. The page's styles decide where everything goes, and this paints there.
import browser
import graphics as g
import shading { Camera2d, Vec2, black, smoothstep, vec2 }
import ../physics { ticks_per_second }
import ../sauces { Sauce }
import ../service { Service }
import ./carriage { Carriage }
import ./cloth
import ./plate { Plate }
import ./relief { Relief }
import ./shapes { Area }
import ./silver

// These are in CSS pixels. `sent` is only there once a dish is delivered, and `spoons` while it's
// plated.
pub data Layout { size: Vec2, wall: Area, plate: Area, sent: Area?, spoons: List<(Sauce, Area)> }

// What moves only for show, and has no effect on the dish. `setting_down` runs from 0 to 1 as a
// delivered plate slides over from where it was `carried`.
pub type Scene { carriage: Carriage = Carriage {}, carried: Plate? = none, setting_down: F32 = 0 }

pub fn Scene.new() -> Scene { Scene {} }

pub fn Scene.tick(edit self, service: Service) {
  seconds: F32 = 1.0 / ticks_per_second
  @carriage.tick(service, seconds)
  @setting_down = if service.phase is :delivered(_) {
    min(@setting_down + seconds * 1.4, 1)
  } else {
    0
  }
}

pub fn Scene.draw(edit self, canvas: HTMLCanvasElement, service: Service, layout: Layout) {
  var frame = g.Frame.new(canvas)
  pixel_width = layout.size.x / F32(frame.width)
  var plates = [(@place_plate(layout), Relief.of(edit frame, service.dish))].list()
  if layout.sent is some(area) {
    plates.push((@place_sent(area), Relief.of(edit frame, service.sent)))
  }

  var pieces = layout.spoons.map(((sauce, area)) => silver.serving_spoon(service.dish, sauce, area))
  if silver.in_hand(service, plates[0].0) is some(piece) { pieces.push(piece) }

  (carriage, wall, lamp) = (@carriage, layout.wall, layout.plate.center)
  frame.render_to_screen(black, (edit pass) => {
    pass.camera = Camera2d { top_left: Vec2.zero(), size: layout.size }
    pass.fill(pixel => cloth.color_at(pixel.position_2d()))
    for (plate, relief) in plates { plate.draw(edit pass, relief, pixel_width) }
    silver.draw(edit pass, pieces, pixel_width)

    pass.fill_with_alpha(
      :multiply,
      pixel => carriage.light_at(pixel.position_2d(), wall, lamp).opaque(),
    )
    carriage.draw_wall(edit pass, wall, pixel_width)
  })
}

fn Scene.place_plate(edit self, layout: Layout) -> Plate {
  goal = Plate.filling(layout.plate)
  if layout.sent is none { @carried = goal }
  (@carried else goal).toward(goal, smoothstep(0, 1, @setting_down))
}

// The plate that left the kitchen slides in from the left.
fn Scene.place_sent(self, area: Area) -> Plate {
  goal = Plate.filling(area)
  Plate { ..goal, center: vec2(-area.size.x, goal.center.y) }.toward(
    goal,
    smoothstep(0, 1, @setting_down),
  )
}
