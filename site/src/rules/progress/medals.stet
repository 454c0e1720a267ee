// The tick or the gold star that a best earns. No medal is saved, since it follows from the bests.
part of progress

pub type Medal = unsolved | solved | gold

pub fn Progress.medal_in(self, level: Level) -> Medal {
  claim (result != :unsolved) == any rhythm: Rhythm { @best_in(level, rhythm) is not none }

  bests = Rhythm.all.filter_map(rhythm => @best_in(level, rhythm))
  medal_for(level, bests.min() else return :unsolved)
}

pub fn medal_for(level: Level, pieces_used: Int) -> Medal {
  if level.par is some(par) and pieces_used <= par { :gold } else { :solved }
}
