// What every canvas on the page needs.
import browser
import math { tau }

pub type Brush = CanvasRenderingContext2D

// The cutting mat that the paper lies on, which is `--mat` in style.css.
pub const mat_color = "#12302f"

// A canvas's size in CSS pixels, and how many of the screen's pixels there are to each of those.
pub data Extent { width: F64 = 0.0, height: F64 = 0.0, density: F64 = 1.0 }

pub fn extent_of(element: HTMLElement) -> Extent {
  box = element.get_bounding_client_rect()
  Extent { width: box.width, height: box.height, density: min(window.device_pixel_ratio, 2.0) }
}

pub fn brush_of(canvas: HTMLCanvasElement) -> Brush {
  canvas.get_context("2d") else panic("this browser has no 2D canvas")
}

// A canvas that isn't on the page.
pub fn hidden(width: F64, height: F64) -> HTMLCanvasElement {
  canvas = document.create_element("canvas")
  canvas.width = width
  canvas.height = height
  canvas
}

// Wipes the canvas, and returns a brush for it that measures in CSS pixels.
pub fn begin(canvas: HTMLCanvasElement, extent: Extent) -> Brush {
  width = (extent.width * extent.density).round().to_int_clamped()
  height = (extent.height * extent.density).round().to_int_clamped()
  if canvas.width != width { canvas.width = width }
  if canvas.height != height { canvas.height = height }
  brush = brush_of(canvas)
  brush.reset()
  brush.scale(extent.density, extent.density)
  brush
}

pub fn line(brush: Brush, from_x: F64, from_y: F64, to_x: F64, to_y: F64) {
  brush.begin_path()
  brush.move_to(from_x, from_y)
  brush.line_to(to_x, to_y)
  brush.stroke()
}

pub fn circle(brush: Brush, x: F64, y: F64, radius: F64) {
  brush.begin_path()
  brush.arc(x, y, radius, 0, tau)
}
