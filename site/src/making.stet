// The puzzle that's being made. None of it is saved, and it lasts until the page is closed.
import extra/sortable { Move }
import ./play
import ./rules/design { Flaw }
import ./rules/gesture { Gesture }
import ./rules/guests { Guest }
import ./rules/links { code_for }
import ./rules/puzzle { Puzzle, name_from }
import ./rules/sketch { Sketch }

pub var is_open = false
pub var typed_name = ""
var sketch = Sketch()

pub live design = @sketch.design()
pub live is_stroking = @sketch.is_stroking()

// The canvas and the cards show the puzzle with its answer in place.
pub live verdict = @design.verdict_on(@design.solution())

// This is apart from the name, so that typing doesn't run the waves again.
live design_flaw = @design.flaw()
pub live flaw: Flaw? = if name_from(@typed_name) is none { :no_name } else { @design_flaw }

// Only a sound puzzle has a code.
pub live code: Text? = if @flaw is none and name_from(@typed_name) is some(name) {
  code_for(Puzzle { name, design: @design })
} else {
  none
}

tested claim not @is_open or play.level.is_free_play()

pub fn open() {
  play.release()
  @sketch.start_from(play.harbor, play.rhythm)
  @is_open = true
}

pub fn close() {
  @sketch.release()
  @is_open = false
}

pub fn set_name(typed: Str) { @typed_name = typed }
pub fn invite(guest: Guest, is_invited: Bool) { @sketch.invite(guest, is_invited) }

pub fn move_guest(move: Move<Text>) {
  var guests = copy @design.guests
  move.apply(edit guests, guest => guest.name)
  @sketch.put_in_order(guests)
}

// A press does the same whatever is in hand.
pub fn apply(gesture: Gesture) {
  match gesture {
    :press(_, point, _) => @sketch.press(point)
    :drag(to) => @sketch.drag(to)
    :release => @sketch.release()
    :take_back => @sketch = @sketch.without_stroke()
  }
}
