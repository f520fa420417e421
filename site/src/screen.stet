// The GPU, and the canvas that it draws the scene on.
import browser
import gpu
import graphics
import ./measure
import ./scene/scene { Scene }
import ./service { Service }

// This is none while the page is still looking for one.
pub var has_gpu: Bool? = none
var canvas: HTMLCanvasElement? = none

pub fn show_on(element: HTMLCanvasElement) { @canvas = element }

// A browser may take its GPU away, as after a long sleep, and then have none for a while. The dish
// is kept on the CPU, so it isn't lost.
task find_gpu {
  loop {
    @has_gpu = await gpu.start()
    if @has_gpu == true {
      await gpu.lost()
      @has_gpu = none
    }

    await sleep(2s)
  }
}

pub fn draw(edit scene: Scene, service: Service) {
  if @has_gpu == true and @canvas is some(canvas) and measure.layout() is some(layout) {
    graphics.resize_to_display(canvas)
    scene.draw(canvas, service, layout)
  }
}
