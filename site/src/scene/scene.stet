// Draws the whole picture. The page's styles decide where everything goes, and this paints there.
import browser
import graphics as g
import shading { Camera2d, Vec2, black }
import ../service { Service }
import ./cloth
import ./plate { Plate }
import ./relief { Relief }
import ./shapes { Area }

// These are in CSS pixels.
pub data Layout { size: Vec2, plate: Area }

pub fn draw(canvas: HTMLCanvasElement, service: Service, layout: Layout) {
  var frame = g.Frame.new(canvas)
  pixel_width = layout.size.x / F32(frame.width)
  relief = Relief.of(edit frame, service.dish)
  frame.render_to_screen(black, (edit pass) => {
    pass.camera = Camera2d { top_left: Vec2.zero(), size: layout.size }
    pass.fill(pixel => cloth.color_at(pixel.position_2d()))
    Plate.filling(layout.plate).draw(edit pass, relief, pixel_width)
  })
}
