// The level that's being played, and the harbor that's being built in it.
import ./rules/harbor { Harbor }
import ./rules/levels { levels }
import ./rules/workbench { Workbench }

pub live level = levels[0]
pub var bench = Workbench(Harbor(levels[0].fixtures, levels[0].toy_box))
pub live harbor = @bench.harbor
