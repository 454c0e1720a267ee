// A puzzle that's being made. It has its own copy of the pieces, so it can't change a harbor.
import ./design { Design }
import ./grid { Point, line_between }
import ./guests { Guest }
import ./harbor { Harbor }
import ./levels { whole_fleet }
import ./pieces { Piece }
import ./rhythm { Rhythm }

// Whether a stroke loosens pieces or sticks them down is settled by the first that it meets.
type Stroke { last_point: Point, loose_before: Set<Piece>, loosens: Bool? = none }

pub type Sketch {
  rhythm: Rhythm = :steady,
  guests: List<Guest>,
  pieces: List<Piece> = [],
  loose: Set<Piece> = Set(),
  stroke: Stroke? = none,
}

pub fn Sketch.new() -> Sketch { Sketch { guests: whole_fleet } }

pub fn Sketch.design(self) -> Design {
  Design {
    rhythm: @rhythm,
    guests: @guests,
    fixtures: @pieces.filter(piece => not @loose.has(piece)),
    answer: @pieces.filter(piece => @loose.has(piece)),
  }
}

// A piece stays loose if one just like it is still in its place. The rest are stuck down.
pub fn Sketch.start_from(edit self, harbor: Harbor, rhythm: Rhythm) {
  pieces = harbor.pieces().map(as_it_looks)
  loose = Set.of(pieces.filter(piece => @loose.has(piece)))
  self = Sketch { rhythm, guests: @guests, pieces, loose }
}

// Quay and sponge have a facing that nobody can see, which mustn't make one count as changed.
fn as_it_looks(piece: Piece) -> Piece {
  if piece.kind.is_jetty { piece } else { Piece { ..piece, facing: :west } }
}

// A guest who's invited chooses after those who already were.
pub fn Sketch.invite(edit self, guest: Guest, is_invited: Bool) {
  @guests.retain(other => other != guest)
  if is_invited { @guests.push(guest) }
}

pub fn Sketch.put_in_order(edit self, guests: [Guest]) { @guests = guests }

pub fn Sketch.is_stroking(self) -> Bool { @stroke is not none }

pub fn Sketch.press(edit self, point: Point) {
  claim old @is_stroking() or identical(@without_stroke(), old self)

  @stroke = Stroke { last_point: point, loose_before: @loose }
  @drag(point)
}

// A jetty is met anywhere on its deck or in its berth, as it is when it's lifted out.
pub fn Sketch.drag(edit self, to: Point) {
  claim identical(@without_stroke(), old @without_stroke())

  stroke = copy @stroke else return
  var loosens = stroke.loosens
  for tile in line_between(stroke.last_point, to) {
    met = copy @pieces.first_where(piece => piece.footprint().has(tile)) else continue
    loosens = loosens else (not @loose.has(met))
    if loosens == true { @loose.add(met) } else { _ = @loose.swap_remove(met) }
  }

  @stroke = Stroke { ..stroke, last_point: to, loosens }
}

// The sketch as it was before the stroke that's under way.
pub fn Sketch.without_stroke(self) -> Sketch {
  Sketch { ..self, loose: @stroke?.loose_before else @loose, stroke: none }
}

pub fn Sketch.release(edit self) { @stroke = none }
