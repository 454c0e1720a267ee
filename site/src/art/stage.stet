// Everything is drawn in tiles, measured from the water's top left corner. The stage maps those to
// the canvas, and stands the bath on end if the canvas is tall, as it is on a phone.
import browser
import math { pi }
import ../rules/grid { Point, columns }

// The room round the water, for the bath's rim. style.css gives the canvas the same proportions.
const end_margin = 2.0
const side_margin = 1.25
const length = F64(columns) + 2.0 * end_margin

pub data Stage { width: F64, height: F64 }

fn Stage.is_on_end(self) -> Bool { @height > @width }

fn Stage.scale(self) -> F64 { max(@width, @height) / length }

// Returns none only for a canvas that has no size.
pub fn Stage.point_under(self, x: F64, y: F64) -> Point? {
  (along, across) = if @is_on_end() { (y, @width - x) } else { (x, y) }
  Point.at(along / @scale() - end_margin, across / @scale() - side_margin)
}

// Wipes the canvas, and sets the pen to draw in tiles.
pub fn Stage.begin(self, pen: CanvasRenderingContext2D) {
  pen.reset_transform()
  pen.clear_rect(0, 0, @width, @height)
  if @is_on_end() { pen.transform(0, 1, -1, 0, @width, 0) }
  pen.scale(@scale(), @scale())
  pen.translate(end_margin, side_margin)
  pen.line_cap = :round
  pen.line_join = :round
}

// Undoes the turn of a bath that's on end, so that text can be read.
pub fn Stage.turn_upright(self, pen: CanvasRenderingContext2D) {
  if @is_on_end() { pen.rotate(-pi / 2.0) }
}

expect Stage { width: 280.0, height: 145.0 }.point_under(21.0, 13.0)
  == Point { x: 0, y: 0, part_x: 1, part_y: 0 }

expect Stage { width: 280.0, height: 145.0 }.point_under(19.0, 13.0)
  == Point { x: -1, y: 0, part_x: 13, part_y: 0 }

expect Stage { width: 145.0, height: 280.0 }.point_under(13.0, 259.0)
  == Point { x: 23, y: 11, part_x: 13, part_y: 14 }

expect Stage { width: 0.0, height: 0.0 }.point_under(0.0, 0.0) is none
