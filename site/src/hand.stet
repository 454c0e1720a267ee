// What the player is holding, and where over the bath it is.
import browser
import widgets/toasts
import ./art/stage { Stage }
import ./play
import ./rules/gesture { Gesture }
import ./rules/grid { Direction, Point, Tile }
import ./rules/grip { Grip, Pointer }
import ./rules/harbor { Refusal }
import ./rules/pieces { Kind }
import ./rules/workbench { Tool }
import ./shown

const main_button = 0
const right_button = 2
const cursor_start = Tile { x: 15, y: 6 }

pub live kinds = Kind.all.filter(kind => play.level.toy_box.count(kind) > 0)

var chosen = Tool.build(:quay)

// A level may not have the piece that was chosen in another.
pub live tool = if @chosen is :build(kind) and not @kinds.has(kind) {
  Tool.build(@kinds[0])
} else {
  @chosen
}

pub var facing = Direction.west
pub var over: Tile? = none

var grip = Grip()
pub live is_holding = shown.is_stroking or @grip.is_pinching

pub fn choose(wanted: Tool) { @chosen = wanted }

pub fn turn() { @facing = @facing.turned() }

// A second finger makes a pinch, even if it's off the bath. The browser zooms for that, but doesn't
// always cancel the first.
pub fn watch_for_pinches() {
  document.on_pointerdown(event => {
    if event.pointer_type != "touch" { return }
    @grip.add_finger(event.is_primary)
    if not @grip.is_lost_to_pinch() { return }
    make(:take_back)
    withdraw()
  }, capture: true)
}

pub fn pointer_down(event: PointerEvent) {
  if is_ignored(event) { return }
  if event.button != main_button and event.button != right_button { return }
  point = point_under(event) else return
  tile = point.tile() else return
  @grip.give_to(pointer_of(event))
  @over = tile
  make(:press(if event.button == right_button { Tool.lift } else { @tool }, point, @facing))
}

pub fn pointer_move(event: PointerEvent) {
  if is_ignored(event) { return }
  under = point_under(event) else return
  @over = under.tile()
  if not shown.is_stroking { return }
  for point in points_passed(event) { make(:drag(point)) }
  make(:drag(under))
}

pub fn pointer_up(event: PointerEvent) {
  if is_ignored(event) { return }
  if point_under(event) is some(point) { make(:drag(point)) }
  release()
}

// A touch that's cut short has no place where it ended.
pub fn pointer_cancel(event: PointerEvent) {
  if not is_ignored(event) { release() }
}

pub fn release() { make(:release) }

fn pointer_of(event: PointerEvent) -> Pointer { Pointer { id: event.id, is_finger: event.touch } }

fn is_ignored(event: PointerEvent) -> Bool { @grip.ignores(pointer_of(event), shown.is_stroking) }

pub fn withdraw() { @over = none }

// The arrows follow the screen, so they're turned when the bath is on end.
pub fn key_down(event: KeyEvent, is_on_end: Bool) {
  if event.ctrl or event.meta or event.alt { return }
  match event.key {
    "ArrowLeft" => step(if is_on_end { :south } else { :west })
    "ArrowUp" => step(if is_on_end { :west } else { :north })
    "ArrowRight" => step(if is_on_end { :north } else { :east })
    "ArrowDown" => step(if is_on_end { :east } else { :south })
    "Enter" | " " => if not event.repeat { tap(@tool) }
    "Delete" | "Backspace" => if not event.repeat and shown.mode.has_tools { tap(:lift) }
    else => return
  }

  event.prevent_default()
}

fn step(direction: Direction) {
  @over = if @over is some(tile) { tile.next(direction) else tile } else { cursor_start }
}

fn tap(held: Tool) {
  if @over is some(tile) {
    make(:press(held, tile.middle(), @facing))
    release()
  } else {
    @over = cursor_start
  }
}

fn point_under(event: PointerEvent) -> Point? {
  Stage { width: event.width, height: event.height }.point_under(event.x, event.y)
}

// A page gets one move a frame, which holds all the points since the last. Over plain http, a
// browser keeps those to itself.
fn points_passed(event: PointerEvent) -> List<Point> {
  move = browser.event_of(event.handle)?.as<browser.PointerEvent>() else return []
  if not move.supports("getCoalescedEvents") { return [] }
  (left, top) = (event.client_x - event.x, event.client_y - event.y)
  move.get_coalesced_events().filter_map(passed => point_under(PointerEvent {
    ..event,
    x: passed.client_x - left,
    y: passed.client_y - top,
  }))
}

fn make(gesture: Gesture) {
  if shown.apply(gesture) is some(refusal) { toasts.show(explain(refusal), duration: 3s) }
}

table explain(refusal: Refusal) -> Str {
  :too_near_bather => "That’s open water. Build on the other side of the buoys."
  :over_the_side   => "That would stick out over the side of the bath."
  :no_room         => "There’s no room. Every berth has to stay clear."
  :none_left       => "You’ve used all of those. Lift one out to move it."
  :stuck_down      => "That one is stuck to the bath."
}
