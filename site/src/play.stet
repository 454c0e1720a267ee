// The level that's being played, and the harbor that's being built in each.
import storage
import ./rules/grid { Direction, Point, Tile }
import ./rules/harbor { Refusal }
import ./rules/levels { levels }
import ./rules/progress { Progress }
import ./rules/rhythm { Rhythm }
import ./rules/verdict { judge }
import ./rules/workbench { Draft, Tool, Workbench }

live saved = storage.slot("bathtub-harbor", Progress {}, on.outside_change: follow_other_tab())
pub live progress = @saved.value

pub var level_number: Int = levels.find_where(each => each.id == @progress.last_level) else 0
pub live level = levels[@level_number]

// What's saved of each level, as this tab last saw it.
var kept = saved_drafts()

// Each level has its own bench, and so its own Undo and Redo.
var benches = @kept.map(draft => Workbench(draft.harbor, cleared: draft.cleared))
pub live bench = @benches[@level_number]
pub live harbor = @bench.harbor
pub live rhythm = if @level.is_free_play() { @progress.free_play_rhythm } else { @level.rhythm }

// This follows the harbor, so the waves are run again after every change to it.
pub live verdict = judge(@harbor, @rhythm, @level.guests)
pub live out_of_reach = @verdict.out_of_reach()

// Every page test checks these after each event.
tested claim @verdict.harbor == @bench.harbor
tested claim @bench.is_stroking() or saved_drafts() == @benches.map(each => each.draft())

pub fn open_level(number: Int) {
  if number == @level_number { return }
  release()
  @level_number = number
  save()
}

pub fn choose_rhythm(chosen: Rhythm) {
  @saved.change(it => it.free_play_rhythm = chosen)
  save()
}

pub fn press(tool: Tool, tile: Tile, facing: Direction) -> Refusal? {
  @benches[@level_number].press(tool, tile, facing)
}

pub fn drag(to: Point) { @benches[@level_number].drag(to) }

pub fn release() {
  if not @bench.is_stroking() { return }
  @benches[@level_number].release()
  save()
}

pub fn undo() {
  @benches[@level_number].undo()
  save()
}

pub fn redo() {
  @benches[@level_number].redo()
  save()
}

pub fn start_over() {
  @benches[@level_number].start_over()
  save()
}

// A tab that was asleep may have missed another's save, so it catches up before it writes.
fn save() {
  @saved.read_again()
  (played, slid, judged, cleared) = (@level, @rhythm, @verdict, @bench.draft().cleared)
  @saved.change(it => it.keep(played, slid, judged, cleared))
  @kept[@level_number] = @progress.draft_in(played)
}

// A level that another tab changed gets a new bench, so Undo can't erase what was built there. The
// rest keep their history, and any move that isn't saved yet.
fn follow_other_tab() {
  drafts = saved_drafts()
  for number, draft in drafts {
    if draft != @kept[number] {
      @benches[number] = Workbench(draft.harbor, cleared: draft.cleared)
    }
  }

  @kept = drafts
}

fn saved_drafts() -> List<Draft> { levels.map(each => @progress.draft_in(each)) }
