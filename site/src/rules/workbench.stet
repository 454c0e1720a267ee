// Turns presses and drags into changes to a harbor, each of which can be undone.
import extra/undo
import ./grid { Direction, Point, Tile, line_between }
import ./harbor { Harbor, Refusal }
import ./pieces { Kind, Piece }

pub type Tool = build(Kind) | lift

// A stroke lasts from a press until it's let go, and is undone as a whole.
type Stroke { tool: Tool, last_point: Point, before: Draft }

// What's saved of a bench. If Start over made the harbor, `cleared` is the one that it took away.
pub data Draft { harbor: Harbor, cleared: Harbor? = none }

pub type Workbench {
  pub readonly harbor: Harbor,
  cleared: Harbor?,
  history: undo.History<Draft>,
  stroke: Stroke? = none,
}

// There's nothing to undo but a Start over, which erases nothing when it's undone.
pub fn Workbench.new(harbor: Harbor, cleared: Harbor? = none) -> Workbench {
  var history = undo.History<Draft>.new()
  if cleared is some(before) { history.record(Draft { harbor: before }) }
  Workbench { harbor, cleared, history }
}

pub fn Workbench.draft(self) -> Draft { Draft { harbor: @harbor, cleared: @cleared } }
pub fn Workbench.is_stroking(self) -> Bool { @stroke is not none }
pub fn Workbench.can_undo(self) -> Bool { @history.can_undo() }
pub fn Workbench.can_redo(self) -> Bool { @history.can_redo() }

// Begins a stroke. Returns why nothing happened, if there's a reason to give.
pub fn Workbench.press(edit self, tool: Tool, point: Point, facing: Direction) -> Refusal? {
  claim old @is_stroking() or identical(@without_stroke(), old self)

  @release()
  @stroke = Stroke { tool, last_point: point, before: @draft() }
  tile = point.tile() else return none
  :build(kind) = tool else return @lift(tile)
  if kind.is_jetty and @own_jetty_at(tile) is some(jetty) { return @turn(jetty) }

  // A wall often starts from a piece that's already there, so that's no mistake.
  if not kind.is_jetty and @harbor.ground_at(tile) != :water { return none }
  @harbor.place(fitted(@harbor, Piece { kind, tile, facing }))
}

// Carries a stroke on, with no gaps however fast the pointer went, even if it went over the rim.
pub fn Workbench.drag(edit self, to: Point) {
  claim identical(@without_stroke(), old @without_stroke())

  stroke = copy @stroke else return
  @stroke = Stroke { ..stroke, last_point: to }
  for tile in line_between(stroke.last_point, to) {
    match stroke.tool {
      :build(kind) => if not kind.is_jetty { _ = @harbor.place(Piece { kind, tile }) }
      :lift => _ = @harbor.lift(tile)
    }
  }
}

// The bench as it was before the stroke that's under way, with the same Undo and Redo.
pub fn Workbench.without_stroke(self) -> Workbench {
  Workbench { ..self, harbor: @stroke?.before.harbor else @harbor, stroke: none }
}

pub fn Workbench.release(edit self) {
  stroke = @stroke.take() else return
  if stroke.before.harbor == @harbor { return }
  @history.record(stroke.before)
  @cleared = none
}

pub fn Workbench.undo(edit self) {
  @release()
  var draft = @draft()
  @history.undo(edit draft)
  (@harbor, @cleared) = (draft.harbor, draft.cleared)
}

pub fn Workbench.redo(edit self) {
  @release()
  var draft = @draft()
  @history.redo(edit draft)
  (@harbor, @cleared) = (draft.harbor, draft.cleared)
}

pub fn Workbench.start_over(edit self) {
  claim @harbor.placed.is_empty()
  claim old @harbor.placed.is_empty() or @draft().cleared == old @harbor

  @release()
  if @harbor.placed.is_empty() { return }
  @history.record(@draft())
  @cleared = @harbor
  @harbor = Harbor(@harbor.fixtures, @harbor.toy_box)
}

fn Workbench.own_jetty_at(self, tile: Tile) -> Piece? {
  @harbor.placed.first_where(piece => piece.kind.is_jetty and piece.footprint().has(tile))
}

fn Workbench.lift(edit self, tile: Tile) -> Refusal? {
  _ = @harbor.lift(tile)
  if @harbor.piece_at(tile) is none { none } else { :stuck_down }
}

// A jetty that's turned has a new place, so it goes to the back of the line for a tie.
fn Workbench.turn(edit self, jetty: Piece) -> Refusal? {
  spec others = old @harbor.placed.filter(piece => not piece.footprint().has(jetty.tile))
  claim if result is not none { @harbor == old @harbor }
  claim if result is none {
    any facing: Direction {
      facing != jetty.facing and @harbor.placed == others + [Piece { ..jetty, facing }]
    }
  }

  var changed = @harbor
  _ = changed.lift(jetty.tile)
  turned = fitted(changed, Piece { ..jetty, facing: jetty.facing.turned() })
  if turned == jetty or changed.place(turned) is not none { return :no_room }
  @harbor = changed
  none
}

// The piece, turned clockwise until there's room for it. If there never is, it's as it was.
pub fn fitted(harbor: Harbor, piece: Piece) -> Piece {
  claim result.kind == piece.kind and result.tile == piece.tile

  // So a place is blamed only if there's no room there, whichever way the piece faces.
  claim harbor.has_room_for(result)
    == any facing: Direction { harbor.has_room_for(Piece { ..piece, facing }) }
  claim if harbor.has_room_for(piece) or not harbor.has_room_for(result) { result == piece }

  var turned = piece
  for _ in Direction.all {
    if harbor.refusal(turned) is none | some(:none_left) { break }
    turned.facing = turned.facing.turned()
  }

  turned
}
