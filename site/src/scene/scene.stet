// Draws the whole picture. The page's styles decide where everything goes, and this paints there.
import browser
import graphics as g
import shading { Camera2d, Vec2, black, saturate, smoothstep, vec2 }
import ../dish { Dish }
import ../grid { side }
import ../physics { ticks_per_second }
import ../sauces { Sauce }
import ../service { Service }
import ./carriage { Carriage, slope_of }
import ./cloth
import ./plate { Plate }
import ./relief { Relief }
import ./setting { Setting }
import ./shapes { Area }
import ./silver

// These are in CSS pixels. There are spoons while a dish is plated, a setting while it rides, and a
// place for the plate that was sent once it's delivered.
pub data Layout {
  size: Vec2,
  wall: Area,
  plate: Area,
  spoons: List<(Sauce, Area)>,
  setting: Area?,
  sent: Area?,
}

// What moves only for show, and has no effect on the dish. `setting_down` runs from 0 to 1 as a
// delivered plate slides over from where it was `carried`.
pub type Scene {
  carriage: Carriage = Carriage {},
  setting: Setting = Setting(),
  plate_lean: Vec2 = Vec2.zero(),
  carried: Plate? = none,
  setting_down: F32 = 0,
}

pub fn Scene.new() -> Scene { Scene {} }

pub fn Scene.tick(edit self, service: Service) {
  seconds: F32 = 1.0 / ticks_per_second
  @carriage.tick(service, seconds)
  @plate_lean = @plate_lean.mix(slope_of(service.tilt()), seconds * 12)
  @setting.tick(@carriage.lean, seconds)
  @setting_down = if service.phase is :delivered(_) {
    saturate(@setting_down + seconds * 1.4)
  } else {
    0
  }
}

pub fn Scene.draw(edit self, canvas: HTMLCanvasElement, service: Service, layout: Layout) {
  var frame = g.Frame.new(canvas)
  pixel_width = layout.size.x / F32(frame.width)
  plate = @place_plate(layout)
  var plates = [(plate, Relief.of(edit frame, service.dish))].list()
  if layout.sent is some(area) {
    plates.push((@place_sent(area), Relief.of(edit frame, service.sent)))
  }

  var pieces = layout.spoons.map(((sauce, area)) => silver.serving_spoon(service.dish, sauce, area))
  if silver.in_hand(service, plate) is some(piece) { pieces.push(piece) }

  (carriage, wall) = (@carriage, layout.wall)
  frame.render_to_screen(black, (edit pass) => {
    pass.camera = Camera2d { top_left: Vec2.zero(), size: layout.size }
    pass.fill(pixel => cloth.color_at(pixel.position_2d()))
    for (shown, relief) in plates { shown.draw(edit pass, relief, pixel_width) }
    if layout.setting is some(area) { @setting.draw(edit pass, area, pixel_width) }
    silver.draw(edit pass, pieces, pixel_width)
    pass.fill_with_alpha(
      :multiply,
      pixel => carriage.light_at(pixel.position_2d(), wall, plate.center).opaque(),
    )
    carriage.draw_wall(edit pass, wall, pixel_width)
  })
}

// A plate by itself on a square canvas, with all of the cloth that it could have stained.
pub fn draw_picture(canvas: HTMLCanvasElement, dish: Dish) {
  g.resize_to_display(canvas)
  var frame = g.Frame.new(canvas)
  relief = Relief.of(edit frame, dish)
  (size, pixel_width) = (vec2(F32(side), F32(side)), F32(side) / F32(frame.width))
  frame.render_to_screen(cloth.linen, (edit pass) => {
    pass.camera = Camera2d { top_left: Vec2.zero(), size }
    Plate { center: size / 2, scale: 1 }.draw(edit pass, relief, pixel_width)
  })
}

fn Scene.place_plate(edit self, layout: Layout) -> Plate {
  goal = Plate { ..Plate.filling(layout.plate), lean: @plate_lean }
  if layout.sent is none { @carried = goal }
  (@carried else goal).toward(goal, smoothstep(0, 1, @setting_down))
}

// The plate that left the kitchen slides in from the left.
fn Scene.place_sent(self, area: Area) -> Plate {
  goal = Plate.filling(area)
  offstage = Plate { ..goal, center: vec2(-area.size.x, goal.center.y) }
  offstage.toward(goal, smoothstep(0, 1, @setting_down))
}
