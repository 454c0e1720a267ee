// The level that's being played, and the harbor that's being built in it.
import storage
import ./rules/grid { Direction, Point, Tile }
import ./rules/harbor { Refusal }
import ./rules/levels { levels }
import ./rules/progress { Progress }
import ./rules/rhythm { Rhythm }
import ./rules/verdict { judge }
import ./rules/workbench { Tool, Workbench }

live saved = storage.slot("bathtub-harbor", Progress {}, on.outside_change: follow_other_tab())
pub live progress = @saved.value

pub var level_number: Int = levels.find_where(each => each.id == @progress.last_level) else 0
pub live level = levels[@level_number]

// This level's saved harbor, as this tab last saw it.
var kept = @progress.harbor_in(@level)
pub var bench = Workbench(@kept)
pub live harbor = @bench.harbor
pub live rhythm = if @level.is_free_play() { @progress.free_play_rhythm } else { @level.rhythm }

// This follows the harbor, so the waves are run again after every change to it.
pub live verdict = judge(@harbor, @rhythm, @level.guests)
pub live out_of_reach = @verdict.out_of_reach()

// Every page test checks these after each event.
tested claim @verdict.harbor == @bench.harbor
tested claim @bench.is_stroking() or @progress.harbor_in(@level) == @bench.harbor

pub fn open_level(number: Int) {
  if number == @level_number { return }
  release()
  @level_number = number
  take_up_saved_harbor()
  save()
}

pub fn choose_rhythm(chosen: Rhythm) {
  @saved.change(it => it.free_play_rhythm = chosen)
  save()
}

pub fn press(tool: Tool, tile: Tile, facing: Direction) -> Refusal? {
  @bench.press(tool, tile, facing)
}

pub fn drag(to: Point) { @bench.drag(to) }

pub fn release() {
  if not @bench.is_stroking() { return }
  @bench.release()
  save()
}

pub fn undo() {
  @bench.undo()
  save()
}

pub fn redo() {
  @bench.redo()
  save()
}

pub fn start_over() {
  @bench.start_over()
  save()
}

// A tab that was asleep may have missed another's save, so it catches up before it writes.
fn save() {
  @saved.read_again()
  (played, judged) = (@level, @verdict)
  @saved.change(it => it.keep(played, judged))
  @kept = judged.harbor
}

// A move that isn't saved yet gives way only if the other tab changed this very harbor.
fn follow_other_tab() {
  if @progress.harbor_in(@level) != @kept { take_up_saved_harbor() }
}

// A new bench has no history, so Undo can't erase what another tab built.
fn take_up_saved_harbor() {
  @kept = @progress.harbor_in(@level)
  @bench = Workbench(@kept)
}
