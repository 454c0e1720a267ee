// The level or puzzle that's being played, and the harbor that's being built in each.
import storage
import ./rules/gesture { Gesture }
import ./rules/harbor { Refusal }
import ./rules/levels { Level, free_play, free_play_number, levels }
import ./rules/links { puzzle_in }
import ./rules/progress { Progress }
import ./rules/puzzle { Playable, Puzzle }
import ./rules/rhythm { Rhythm }
import ./rules/verdict { judge }
import ./rules/workbench { Draft, Tool, Workbench }

type Place = level(Int) | puzzle(Playable)

// Each level has its own bench, and so its own Undo and Redo. `kept` is what's saved of it, as this
// tab last saw it.
data Desk { level: Level, kept: Draft, bench: Workbench }

live saved = storage.slot("bathtub-harbor", Progress {}, on.outside_change: follow_save())
pub live progress = @saved.value

var place = last_place()
pub live level_number: Int? = if @place is :level(number) { number } else { none }

pub live level = match @place {
  :level(number) => levels[number]
  :puzzle(puzzle) => puzzle.level
}

// A puzzle gets a desk when it's first shown, so those that are only listed cost nothing.
var desks = Map.of(levels + [@level], each => (each.id, new_desk(each, @progress)))
pub live bench = @desks[@level.id].bench
pub live harbor = @bench.harbor
pub live rhythm = if @level.is_free_play() { @progress.free_play_rhythm } else { @level.rhythm }

// This follows the harbor, so the waves are run again after every change to it.
pub live verdict = judge(@harbor, @rhythm, @level.guests)

// Every page test checks these after each event.
tested claim @verdict.harbor == @bench.harbor

tested claim @bench.is_stroking()
  or @desks.all((_, desk) => @progress.draft_in(desk.level) == desk.bench.draft())

tested claim not @progress.has_forgotten(@level)

fn last_place() -> Place {
  id = @progress.last_level
  if @progress.puzzles.has(id) and puzzle_in(id)?.playable() is some(puzzle) {
    return :puzzle(puzzle)
  }

  :level(levels.find_where(each => each.id == id) else 0)
}

fn new_desk(played: Level, from: Progress) -> Desk {
  kept = from.draft_in(played)
  Desk { level: copy played, kept, bench: Workbench(kept.harbor, cleared: kept.cleared) }
}

pub fn open_level(number: Int) {
  if number == @level_number { return }
  release()
  @place = :level(number)
  save()
}

// Returns false if the list has no room for it.
pub fn add_puzzle(puzzle: Playable) -> Bool {
  catch_up()
  if not @progress.has_room_for(puzzle) { return false }
  @saved.change(it => it.add_puzzle(puzzle))
  true
}

// This does nothing if the puzzle isn't in the list.
pub fn open_puzzle(puzzle: Playable) {
  release()
  catch_up()
  if @progress.has_forgotten(puzzle.level) { return }
  _ = @desks.get_or_insert(puzzle.level.id, new_desk(puzzle.level, @progress))
  @place = :puzzle(puzzle)
  save()
}

pub fn remove_puzzle(puzzle: Puzzle) {
  removed = puzzle.level()
  is_on_show = @level.id == removed.id
  @saved.change(it => {
    it.remove_puzzle(removed)

    // That moves `last_level` only if it was this puzzle, and another tab may have opened something
    // since. This tab is going to free play all the same, so a reload should too.
    if is_on_show { it.last_level = free_play.id }
  })

  follow_save()
}

pub fn choose_rhythm(chosen: Rhythm) {
  @saved.change(it => it.free_play_rhythm = chosen)
  save()
}

// Returns why nothing happened, if there's a reason to give.
pub fn apply(gesture: Gesture) -> Refusal? {
  match gesture {
    :press(tool, point, facing) => return @desks[@level.id].bench.press(tool, point, facing)
    :drag(to) => @desks[@level.id].bench.drag(to)
    :release => release()

    // A stroke isn't saved or scored until it ends, so there's nothing else to put back.
    :take_back => @desks[@level.id].bench = @bench.without_stroke()
  }

  none
}

pub fn release() {
  if not @bench.is_stroking() { return }
  @desks[@level.id].bench.release()
  save()
}

pub fn undo() {
  @desks[@level.id].bench.undo()
  save()
}

pub fn redo() {
  @desks[@level.id].bench.redo()
  save()
}

pub fn start_over() {
  @desks[@level.id].bench.start_over()
  save()
}

// A tab that was asleep may have missed another's save, so it catches up before it goes by the list
// of puzzles or writes a harbor. If there's news, `follow_save` runs, and may take its puzzle away.
fn catch_up() { @saved.read_again() }

fn save() {
  was_on_show = copy @level.id
  catch_up()
  if @level.id != was_on_show { return }
  (played, slid, judged, cleared) = (@level, @rhythm, @verdict, @bench.draft().cleared)
  @saved.change(it => if not it.has_forgotten(played) { it.keep(played, slid, judged, cleared) })
  kept = @progress.draft_in(played)
  if edit @desks.get(played.id) is some(desk) { desk.kept = kept }
}

// A puzzle that was removed gives way to free play, and nothing is scored for that.
// A level that another tab changed gets a new bench, so Undo can't erase what was built there. The
// rest keep their history, and any move that isn't saved yet.
fn follow_save() {
  latest = copy @progress
  if latest.has_forgotten(@level) { @place = :level(free_play_number) }
  @desks.retain((_, desk) => not latest.has_forgotten(desk.level))
  for _, edit desk in @desks {
    if latest.draft_in(desk.level) != desk.kept { desk = new_desk(desk.level, latest) }
  }
}
