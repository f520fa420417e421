// The page has an empty element wherever the GPU should draw something. This finds where they are.
import page
import shading { vec2 }
import ./brush { Point }
import ./sauces { Sauce }
import ./scene/plate { Plate }
import ./scene/scene { Layout }
import ./scene/shapes { Area }

pub fn layout() -> Layout? {
  Layout {
    size: (try area_of("canvas")).size,
    wall: try area_of("#wall"),
    plate: try area_of("#plate"),
    sent: area_of("#sent"),
    setting: area_of("#setting"),
    spoons: Sauce.all.filter_map(sauce => (sauce, try area_of(".spoons .{sauce.name}"))),
  }
}

// Where the pointer is, in cells from the middle of the plate.
pub fn on_plate(event: PointerEvent) -> Point? {
  place = vec2(F32(event.client_x), F32(event.client_y))
  Plate.filling(try area_of("#plate")).to_cells(place).to_f64()
}

fn area_of(selector: Str) -> Area? {
  box = try page.rect(selector)
  if box.width == 0.0 or box.height == 0.0 { return none }
  size = vec2(F32(box.width), F32(box.height))
  Area { center: vec2(F32(box.x), F32(box.y)) + size / 2, size }
}
