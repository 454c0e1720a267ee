// Shows what a press would do, before it's made.
import browser
import ../rules/grid { Area, Direction, Tile }
import ../rules/harbor { Harbor }
import ../rules/pieces { Piece }
import ../rules/workbench { Tool, fitted }
import ./port { at_piece, draw_piece }
import ./shapes { Pen, ink, outline }

pub fn draw_preview(pen: Pen, harbor: Harbor, tool: Tool, tile: Tile, facing: Direction) {
  if harbor.piece_at(tile) is not none { return draw_cursor(pen, harbor, tile) }
  :build(kind) = tool else return draw_cursor(pen, harbor, tile)
  piece = fitted(harbor, Piece { kind, tile, facing })
  is_allowed = harbor.refusal(piece) is none
  at_piece(pen, piece, 0.0, () => {
    pen.global_alpha = if is_allowed { 0.75 } else { 0.25 }
    draw_piece(pen, piece)
  })

  draw_frame(pen, piece.footprint(), if is_allowed { "#ffffff" } else { "#ff5a5a" })
}

// Frames the piece that's at a tile, or else the tile.
pub fn draw_cursor(pen: Pen, harbor: Harbor, tile: Tile) {
  draw_frame(pen, harbor.piece_at(tile)?.footprint() else tile.square(1), "#ffffff")
}

fn draw_frame(pen: Pen, area: Area, color: Str) {
  pen.begin_path()
  pen.round_rect(area.x, area.y, area.width, area.height, 0.15)
  outline(pen, 0.13, ink)
  outline(pen, 0.07, color)
}
