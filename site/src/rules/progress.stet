// What's kept between visits. Levels are named by their ids.
import json { Json }
import ./harbor { Harbor }
import ./levels { Level }
import ./pieces { Piece }
import ./rhythm { Rhythm }

pub data Progress {
  last_level: Text = "",
  free_play_rhythm: Rhythm = :steady,
  harbors: Map<Text, List<Piece>> = Map(),
  fewest_pieces: Map<Text, Int> = Map(),
}

pub Progress is Json

pub type Medal = unsolved | solved | gold

pub fn Progress.keep(edit self, level: Level, harbor: Harbor, is_solved: Bool) {
  // A best score is never lost or made worse.
  claim every id, fewest in old @fewest_pieces {
    @fewest_pieces.get(id) is some(now) and now <= fewest
  }

  claim is_solved or identical(@fewest_pieces, old @fewest_pieces)

  @last_level = level.id
  @harbors[level.id] = harbor.placed
  used = harbor.placed.size
  if is_solved {
    @fewest_pieces[level.id] = min(used, @fewest_pieces.get(level.id) else used)
  }
}

// Saved pieces are placed again one by one, so any that break the rules are left out.
pub fn Progress.harbor_in(self, level: Level) -> Harbor {
  var harbor = Harbor(level.fixtures, level.toy_box)
  for piece in @harbors.get(level.id) else level.head_start { _ = harbor.place(piece) }
  harbor
}

pub fn Progress.medal_in(self, level: Level) -> Medal {
  medal_for(level, @fewest_pieces.get(level.id) else return :unsolved)
}

pub fn medal_for(level: Level, pieces_used: Int) -> Medal {
  if level.par is some(par) and pieces_used <= par { :gold } else { :solved }
}
