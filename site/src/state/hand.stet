// What the pointer is doing on the flat strip.
import ../rules/ink { Pen, Point, Stroke }
import ../rules/paper
import ../rules/place { Frame }
import ./desk
import ./scroll

pub var pen = Pen {}

// The stroke that's being drawn, which isn't part of the work until the pointer is lifted.
pub var draft: Stroke? = none

fn point_under(event: PointerEvent) -> Point {
  frame = Frame { width: event.width, height: event.height }
  Point {
    x: (scroll.place.along + frame.ahead(event.x)).round()
      .to_int_clamped(-ink.farthest, ink.farthest),
    y: frame.across(event.y).round().to_int_clamped(-ink.margin, paper.width + ink.margin),
  }
}

pub fn press(event: PointerEvent) {
  @draft = Stroke { face: scroll.place.face, pen: @pen, points: [point_under(event)] }
}

pub fn move(event: PointerEvent) {
  point = point_under(event)
  if edit @draft is some(stroke) { stroke.extend(point) }
}

pub fn lift() {
  if @draft is some(stroke) { desk.add_stroke(stroke) }
  @draft = none
}
