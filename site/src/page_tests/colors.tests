// How the page's tests look at what the GPU draws.
import test_tabs { BrowserTab, TestColor, css }
import ./tabs { place, wait_for_frame }

// Has the GPU draw a frame, for a test to look at.
pub fn look(tab: BrowserTab) {
  tab.set_gpu_drawing(true)
  wait_for_frame()
  tab.set_gpu_drawing(false)
}

pub fn color_on_plate(tab: BrowserTab, x: F64, y: F64, plate: Str = "#plate") -> TestColor {
  (page_x, page_y) = place(tab, x, y, plate)
  tab.color_at(css("canvas"), page_x, page_y)
}

// Gives a color the name of whatever in the scene has it.
pub fn name_of(color: TestColor) -> Str {
  TestColor { r, g, b, .. } = color
  if r > 190 and g > 190 and b > 190 and (r - b).abs() < 22 { return "china" }
  if r > 200 and 90 < g < 170 and b < 80 { return "carrot" }
  if g > r + 25 and g > b + 70 { return "green" }
  if r > 100 and g < 50 and b > g + 20 { return "beet" }
  if r > 215 and g > 200 and 160 < b < r - 21 { return "cream" }
  if r > 210 and g > 170 and b <= 160 { return "butter" }
  if 70 < r < 190 and r > g + 30 and g > b + 10 { return "brown" }
  if b > r + 12 and r > 110 { return "linen" }
  if b > r + 20 and r < 70 { return "navy" }
  "something else"
}
