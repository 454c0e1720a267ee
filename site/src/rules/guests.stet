// The toys that visit a harbor, and what makes them happy.
import ./channels { Beam }
import ./grid { Area }

pub table Toy | beam: Beam {
  dinghy      | 1
  tug         | 2
  ferry       | 3
  surfer      | 1
}

// A boat wants waves of at most `wish` millimeters, and a surfer wants at least that.
pub data Guest { name: Text, toy: Toy, wish: Int, paint: Text }

pub const pip = Guest { name: "Pip", toy: :dinghy, wish: 9, paint: "#e8433a" }
pub const minnow = Guest { name: "Minnow", toy: :dinghy, wish: 10, paint: "#8d5bd0" }
pub const tuck = Guest { name: "Tuck", toy: :tug, wish: 12, paint: "#ffb81f" }
pub const duchess = Guest { name: "Duchess", toy: :ferry, wish: 12, paint: "#2f66ad" }
pub const kai = Guest { name: "Kai", toy: :surfer, wish: 80, paint: "#159a6c" }
pub const luna = Guest { name: "Luna", toy: :surfer, wish: 60, paint: "#e2489a" }

pub type Outcome = settled(area: Area, waves: Int) | nothing_fits | no_channel | all_taken

pub data Stay { guest: Guest, outcome: Outcome }

pub fn Stay.is_happy(self) -> Bool {
  :settled(_, waves) = @outcome else return false
  if @guest.toy == :surfer { waves >= @guest.wish } else { waves <= @guest.wish }
}

// A guest is waiting until it has a place, and then likes the waves there or doesn't.
pub type Mood = waiting | happy | upset

pub fn Stay.mood(self) -> Mood {
  if @outcome is not :settled(_, _) { :waiting } else if @is_happy() { :happy } else { :upset }
}
