// Judges a harbor: it runs the waves, and then lets each guest choose a place.
import ./channels { Beam, Chart, fits, open_water }
import ./fair_play { are_surfing_fairly, has_elbow_room, has_roughest_spot }
import ./grid { Grid, Tile, all_tiles }
import ./guests { Guest, Outcome, Stay }
import ./harbor { Ground, Harbor }
import ./moorings { Berth, moor }
import ./rhythm { Rhythm }
import ./surf { roughest_spot, surfable_tiles }
import ./survey { survey }

// The boats' stays come first, in the order that they chose, and then the surfers'.
pub data Verdict { ground: Grid<Ground>, waves: Grid<Int>, berths: List<Berth>, stays: List<Stay> }

pub fn judge(harbor: Harbor, rhythm: Rhythm, guests: [Guest]) -> Verdict {
  settle(harbor, survey(harbor.ground(), rhythm), guests)
}

pub fn settle(harbor: Harbor, waves: Grid<Int>, guests: [Guest]) -> Verdict {
  ground = harbor.ground()
  berths = harbor.berths().map(area => Berth.measure(area, waves))
  surf = surfable_tiles(Chart(ground, 1, open_water), harbor.berths())
  boats = boat_stays(guests.filter(guest => guest.toy != :surfer), ground, berths)
  surfers = surfer_stays(guests.filter(guest => guest.toy == :surfer), surf, waves)
  Verdict { ground, waves, berths, stays: boats + surfers }
}

pub fn Verdict.is_everyone_happy(self) -> Bool { @stays.all(stay => stay.is_happy()) }

// The water that the narrowest guest who's shut out can't get to. It's empty if nobody is.
pub fn Verdict.out_of_reach(self) -> List<Tile> {
  shut_out = @stays.filter(stay => stay.outcome == :no_channel)
  beam = shut_out.map(stay => stay.guest.toy.beam).min() else return []
  chart = Chart(@ground, beam, open_water)
  water = all_tiles().filter(tile => fits(@ground, 1, tile))
  reached = water.filter(spot => chart.reaches(spot)).map(spot => spot.square(beam))
  water.filter(tile => not reached.any(area => area.has(tile)))
}

spec fn tells_of(outcome: Outcome, choice: Int?, berths: [Berth]) -> Bool {
  match choice {
    some(chosen) => outcome == :settled(berths[chosen].area, berths[chosen].waves)
    none => outcome is not :settled(_, _)
  }
}

fn boat_stays(boats: [Guest], ground: Grid<Ground>, berths: [Berth]) -> List<Stay> {
  spec picks = moor(ground, berths, boats.map(boat => boat.toy.beam))
  claim result.size == boats.size
  claim every i in 0..boats.size {
    result[i].guest == boats[i] and tells_of(result[i].outcome, picks[i], berths)
  }

  choices = moor(ground, berths, boats.map(boat => boat.toy.beam))
  var stays = List<Stay>()
  for i, guest in boats {
    invariant stays.size == i

    outcome = match choices[i] {
      some(chosen) => Outcome.settled(berths[chosen].area, berths[chosen].waves)
      none => why_no_berth(guest.toy.beam, berths, choices[..i])
    }

    stays.push(Stay { guest, outcome })
  }

  stays
}

fn why_no_berth(beam: Beam, berths: [Berth], taken: [Int?]) -> Outcome {
  claim result is not :settled(_, _)

  var outcome = Outcome.nothing_fits
  for i, berth in berths {
    if berth.area.width < beam { continue }
    if not taken.has(i) { return :no_channel }
    outcome = :all_taken
  }

  outcome
}

fn surfer_stays(surfers: [Guest], surf: [Tile], waves: Grid<Int>) -> List<Stay> {
  claim result.size == surfers.size and every i in 0..surfers.size { result[i].guest == surfers[i] }
  claim are_surfing_fairly(result, surf, waves)

  var stays = List<Stay>(), taken = List<Tile>()
  for guest in surfers {
    invariant are_surfing_fairly(stays, surf, waves)
    invariant every tile: Tile {
      has_elbow_room(tile, stays) == every other in taken { other.steps_to(tile) >= 3 }
    }

    if roughest_spot(surf, waves, taken) is some(spot) {
      taken.push(spot)
      stays.push(Stay { guest, outcome: :settled(spot.square(1), waves.at(spot)) })
    } else {
      stays.push(Stay { guest, outcome: if surf.is_empty() { :no_channel } else { :all_taken } })
    }
  }

  stays
}
