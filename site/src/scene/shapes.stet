// Shapes for shaders to cut out. Each gives the distance from its edge, which is negative inside.
import shading { Vec2, abs, saturate }

// A rectangle of the page, in CSS pixels.
pub data Area { center: Vec2, size: Vec2 }

// How much of a pixel a shape covers, where `pixel` is the pixel's width in the shape's units.
pub fn inside(distance: F32, pixel: F32) -> F32 { saturate(0.5 - distance / pixel) }

// The same for a line along the places where `offset` is 0.
pub fn line(offset: F32, width: F32, pixel: F32) -> F32 { inside(abs(offset) - width / 2, pixel) }

pub fn rounded_box(at: Vec2, half_size: Vec2, corner: F32) -> F32 {
  outside = at.abs() - half_size + corner
  outside.max(Vec2.zero()).length() + min(max(outside.x, outside.y), 0) - corner
}
