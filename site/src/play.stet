// The level that's being played, and the harbor that's being built in it.
import ./rules/grid { Direction, Tile }
import ./rules/harbor { Harbor, Refusal }
import ./rules/levels { Level, levels }
import ./rules/verdict { judge }
import ./rules/workbench { Tool, Workbench }

pub var level_number = 0
pub live level = levels[@level_number]
pub var bench = bench_for(levels[0])
pub live harbor = @bench.harbor
pub live rhythm = @level.rhythm

// This follows the harbor, so the waves are run again after every change to it.
pub live verdict = judge(@harbor, @rhythm, @level.guests)

fn bench_for(chosen: Level) -> Workbench { Workbench(Harbor(chosen.fixtures, chosen.toy_box)) }

pub fn open_level(number: Int) {
  if number == @level_number { return }
  @level_number = number
  @bench = bench_for(@level)
}

pub fn press(tool: Tool, tile: Tile, facing: Direction) -> Refusal? {
  @bench.press(tool, tile, facing)
}

pub fn drag(tile: Tile?) { @bench.drag(tile) }
pub fn release() { @bench.release() }
pub fn undo() { @bench.undo() }
pub fn redo() { @bench.redo() }
pub fn start_over() { @bench.start_over() }
