// What's kept between visits. Levels are named by their ids.
import json { Json }
import ./harbor { Harbor, takes_next_piece }
import ./levels { Level }
import ./pieces { Piece }
import ./rhythm { Rhythm }
import ./verdict { Verdict }

pub data Progress {
  last_level: Text = "",
  free_play_rhythm: Rhythm = :steady,
  harbors: Map<Text, List<Piece>> = Map(),
  fewest_pieces: Map<Text, Int> = Map(),
}

pub Progress is Json

pub type Medal = unsolved | solved | gold

pub fn Progress.keep(edit self, level: Level, verdict: Verdict) {
  // The harbor that's saved is the one that was judged, and it's the only one that can earn a
  // score.
  spec pieces = verdict.harbor.placed
  claim @harbors.get(level.id) == pieces and @last_level == level.id
  claim if verdict.is_everyone_happy() {
    @fewest_pieces.get(level.id)
      == min(pieces.size, old @fewest_pieces.get(level.id) else pieces.size)
  } else {
    identical(@fewest_pieces, old @fewest_pieces)
  }

  // A best score is never lost or made worse, and nothing of another level's changes.
  claim every id, fewest in old @fewest_pieces {
    @fewest_pieces.get(id) is some(now) and now <= fewest
  }

  claim @free_play_rhythm == old @free_play_rhythm
  claim every id: Text {
    id == level.id
      or (@harbors.get(id) == old @harbors.get(id)
        and @fewest_pieces.get(id) == old @fewest_pieces.get(id))
  }

  @last_level = level.id
  @harbors[level.id] = verdict.harbor.placed
  used = verdict.harbor.placed.size
  if verdict.is_everyone_happy() {
    @fewest_pieces[level.id] = min(used, @fewest_pieces.get(level.id) else used)
  }
}

// Saved pieces are placed again one by one, so any that break the rules are left out.
pub fn Progress.harbor_in(self, level: Level) -> Harbor {
  claim is_built_in(result, level)

  // A harbor that was built in this level comes back whole, with its pieces in the same order.
  claim every built: Harbor {
    if is_built_in(built, level) and @harbors.get(level.id) == built.placed { result == built }
  }

  pieces = @harbors.get(level.id) else level.head_start
  var harbor = Harbor(level.fixtures, level.toy_box)
  for done, piece in pieces {
    invariant every built: Harbor {
      if is_built_in(built, level) and pieces == built.placed { harbor.placed == pieces[..done] }
    }

    prove every built: Harbor {
      if is_built_in(built, level) and pieces == built.placed { harbor.refusal(piece) is none }
    } by {
      takes_next_piece(harbor, built)
    }

    _ = harbor.place(piece)
  }

  harbor
}

pub spec fn is_built_in(harbor: Harbor, level: Level) -> Bool {
  harbor.fixtures == Harbor(level.fixtures, level.toy_box).fixtures
    and harbor.toy_box == level.toy_box
}

pub fn Progress.medal_in(self, level: Level) -> Medal {
  medal_for(level, @fewest_pieces.get(level.id) else return :unsolved)
}

pub fn medal_for(level: Level, pieces_used: Int) -> Medal {
  if level.par is some(par) and pieces_used <= par { :gold } else { :solved }
}
