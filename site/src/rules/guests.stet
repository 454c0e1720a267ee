// The toys that visit a harbor, and what makes them happy.
import ./channels { Beam }
import ./grid { Area }

pub table Toy | beam: Beam {
  dinghy      | 1
  tug         | 2
  ferry       | 3
  surfer      | 1
}

// A boat wants waves of at most `wish` millimeters, and a surfer wants at least that.
pub data Guest { name: Text, toy: Toy, wish: Int }

pub type Outcome = settled(area: Area, waves: Int) | nothing_fits | no_channel | all_taken

pub data Stay { guest: Guest, outcome: Outcome }

pub fn Stay.is_happy(self) -> Bool {
  :settled(_, waves) = @outcome else return false
  if @guest.toy == :surfer { waves >= @guest.wish } else { waves <= @guest.wish }
}
