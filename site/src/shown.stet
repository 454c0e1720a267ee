// What's in the bath, which is the level that's being played or else the puzzle that's being made.
// The canvas, the pointer and the keys go through here, so they needn't know which.
import ./making
import ./play
import ./rules/gesture { Gesture }
import ./rules/harbor { Refusal }
import ./rules/workbench { Tool }

// The words are for a screen reader: what Enter does, and what a piece is if it isn't stuck down.
pub table Mode | has_tools: Bool | deed: Str                         | unstuck: Str {
  game         | true            | "place a piece"                   | "yours"
  maker        | false           | "loosen a piece or stick it down" | "loose"
}

pub live mode = if making.is_open { Mode.maker } else { Mode.game }

pub live verdict = match @mode {
  :game => play.verdict
  :maker => making.verdict
}

pub live rhythm = match @mode {
  :game => play.rhythm
  :maker => making.design.rhythm
}

pub live is_stroking = play.bench.is_stroking() or making.is_stroking

// Nothing is stuck down in free play, so there's nothing to tell apart.
pub fn marks_looseness(tool: Tool) -> Bool {
  @mode == :maker or (tool == :lift and not play.level.is_free_play())
}

// Every gesture comes this way, so none can change free play behind the maker. Returns why nothing
// happened, if there's a reason to give.
pub fn apply(gesture: Gesture) -> Refusal? {
  match @mode {
    :game => play.apply(gesture)
    :maker => {
      making.apply(gesture)
      none
    }
  }
}
