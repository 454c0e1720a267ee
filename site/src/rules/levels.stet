// The baths to play, each of which teaches one thing about waves or boats.
import ./guests { Guest, duchess, kai, luna, minnow, pip, tuck }
import ./harbor { ToyBox }
import ./links { code_prefix }
import ./pieces { Piece, line_of, one }
import ./rhythm { Rhythm }

// Saved harbors are kept under `id`. Pleasing everyone with `par` pieces or fewer earns a gold
// star, and free play has no par. Unlike fixtures, the pieces of a head start are the player's own.
pub data Level {
  id: Text,
  title: Text,
  brief: Text,
  rhythm: Rhythm = :steady,
  fixtures: List<Piece> = [],
  head_start: List<Piece> = [],
  toy_box: ToyBox,
  guests: List<Guest>,
  par: Int?,
}

pub fn Level.is_free_play(self) -> Bool { @par is none }
pub fn Level.is_puzzle(self) -> Bool { @id.starts_with(code_prefix) }

pub const levels: List<Level> = [
  first_berth,
  innocent_basin,
  room_for_a_tug,
  surfs_up,
  first_come,
  long_swell,
  hard_knocks,
  regatta,
  free_play,
]

pub const free_play_number = levels.size - 1

const first_berth = Level {
  id: "first-berth",
  title: "Pip feels sick",
  brief: "Waves bounce off quay blocks. Drag a wall of them across the water to shelter Pip’s berth, but leave a way in.",
  fixtures: line_of(:sponge, (23, 0), (23, 11))
    + line_of(:sponge, (22, 1), (22, 11))
    + line_of(:sponge, (21, 9), (21, 11))
    + line_of(:quay, (13, 0), (13, 2))
    + line_of(:quay, (16, 11), (20, 11))
    + [one(:dinghy_jetty, 20, 9)],
  toy_box: ToyBox { quays: 12 },
  guests: [pip],
  par: 3,
}

const innocent_basin = Level {
  id: "innocent-basin",
  title: "The innocent basin",
  brief: "It looks snug, but each wave arrives just in time to join the last one’s echo. Catch them with sponges on their way in.",
  fixtures: line_of(:quay, (11, 3), (18, 3))
    + line_of(:quay, (11, 7), (18, 7))
    + line_of(:quay, (18, 4), (18, 6))
    + line_of(:sponge, (23, 0), (23, 11))
    + [one(:quay, 11, 6), one(:dinghy_jetty, 17, 5, :north)],
  toy_box: ToyBox { sponges: 7 },
  guests: [minnow],
  par: 3,
}

const room_for_a_tug = Level {
  id: "room-for-a-tug",
  title: "Room for a tug",
  brief: "Each jetty makes one berth, so float in both. A tug needs a channel two tiles wide, and that lets more waves in.",
  fixtures: line_of(:quay, (15, 0), (15, 2)) + line_of(:quay, (15, 9), (15, 11)),
  toy_box: ToyBox { quays: 10, sponges: 6, dinghy_jetties: 1, tug_jetties: 1 },
  guests: [tuck, pip],
  par: 9,
}

const surfs_up = Level {
  id: "surfs-up",
  title: "Surf’s up",
  brief: "Kai paddles to the roughest water there is. Make it rougher, with a dead end or a funnel that traps the echoes.",
  fixtures: line_of(:sponge, (23, 7), (23, 11))
    + line_of(:sponge, (22, 9), (22, 11))
    + line_of(:quay, (16, 0), (16, 1)),
  toy_box: ToyBox { quays: 20 },
  guests: [kai],
  par: 4,
}

const first_come = Level {
  id: "first-come",
  title: "First come, first served",
  brief: "Minnow chooses first, and takes the calmest berth even if it’s the tug’s. Make the small one calmer still.",
  fixtures: line_of(:quay, (17, 0), (17, 4))
    + line_of(:sponge, (23, 0), (23, 11))
    + [one(:tug_jetty, 18, 1, :east), one(:dinghy_jetty, 20, 11, :north)],
  toy_box: ToyBox { quays: 10, sponges: 5 },
  guests: [minnow, tuck],
  par: 4,
}

const long_swell = Level {
  id: "long-swell",
  title: "The long swell",
  brief: "A lazy slide makes long waves, which bend round every corner. And the Duchess needs a channel three tiles wide.",
  rhythm: :lazy,
  fixtures: line_of(:quay, (12, 5), (12, 6)) + line_of(:quay, (13, 5), (13, 6)),
  toy_box: ToyBox { quays: 18, sponges: 8, dinghy_jetties: 1, ferry_jetties: 1 },
  guests: [duchess, pip],
  par: 10,
}

const hard_knocks = Level {
  id: "hard-knocks",
  title: "Who took the sponges?",
  brief: "The waves are short and giddy, and there’s nothing to soak them up. Bounce them away from the boats and on to Luna.",
  rhythm: :giddy,
  fixtures: line_of(:quay, (20, 5), (23, 5)),
  toy_box: ToyBox { quays: 28, dinghy_jetties: 2 },
  guests: [pip, minnow, luna],
  par: 10,
}

pub const whole_fleet: List<Guest> = [duchess, tuck, pip, minnow, kai, luna]

const regatta = Level {
  id: "regatta",
  title: "Regatta day",
  brief: "Everybody is coming. Build one port with a millpond for the boats and a storm for the surfers.",
  toy_box: ToyBox { quays: 30, sponges: 8, dinghy_jetties: 2, tug_jetties: 1, ferry_jetties: 1 },
  guests: whole_fleet,
  par: 20,
}

pub const free_play = Level {
  id: "free-play",
  title: "Free play",
  brief: "Somebody left a port in the bath. Rebuild it however you like: how calm can you make it, and how wild?",
  head_start: line_of(:quay, (12, 0), (7, 8))
    + line_of(:quay, (13, 8), (13, 11))
    + line_of(:quay, (13, 0), (20, 0))
    + line_of(:quay, (14, 11), (19, 11))
    + line_of(:sponge, (21, 0), (23, 0))
    + line_of(:sponge, (23, 1), (23, 11))
    + line_of(:sponge, (22, 7), (22, 11))
    + line_of(:sponge, (21, 10), (21, 11))
    + [one(:sponge, 20, 11), one(:sponge, 22, 1)]
    + [
      one(:ferry_jetty, 15, 1, :south), one(:tug_jetty, 14, 9, :east),
      one(:dinghy_jetty, 19, 1, :south),
    ],
  toy_box: ToyBox { quays: 99, sponges: 99, dinghy_jetties: 9, tug_jetties: 6, ferry_jetties: 3 },
  guests: whole_fleet,
  par: none,
}
