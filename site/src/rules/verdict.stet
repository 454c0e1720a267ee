// Judges a harbor: it runs the waves, and then lets each guest choose a place.
import ./channels { Beam, Chart, fits, open_water }
import ./fair_play { are_moored_fairly, are_surfing_fairly, has_elbow_room, is_free, is_surf }
import ./fixed_run { is_height_of }
import ./grid { Area, Grid, Tile, all_tiles }
import ./guests { Guest, Outcome, Stay }
import ./harbor { Ground, Harbor }
import ./moorings { Berth, moor }
import ./rhythm { Rhythm }
import ./surf { roughest_spot, surfable_tiles }
import ./survey { survey }

// A verdict carries the harbor that it's about, so that the two are shown and saved together. The
// boats' stays come first, in the order that they chose, and then the surfers'.
pub data Verdict {
  harbor: Harbor,
  ground: Grid<Ground>,
  waves: Grid<Int>,
  berths: List<Berth>,
  stays: List<Stay>,
}

pub fn judge(harbor: Harbor, rhythm: Rhythm, guests: [Guest]) -> Verdict {
  claim every tile: Tile {
    is_height_of(tile, harbor.ground(), rhythm, result.waves.at(tile))
  }

  claim result.waves == survey(harbor.ground(), rhythm)
  claim result.is_fair(harbor, guests)
  claim result.is_safe()

  settle(harbor, survey(harbor.ground(), rhythm), guests)
}

pub fn settle(harbor: Harbor, waves: Grid<Int>, guests: [Guest]) -> Verdict {
  claim result.waves == waves
  claim result.is_fair(harbor, guests)
  claim result.is_safe()

  ground = harbor.ground()
  berths = harbor.berths().map(area => Berth.measure(area, waves))
  boats = boat_stays(guests.filter(guest => guest.toy != :surfer), ground, berths)
  surfers =
    surfer_stays(guests.filter(guest => guest.toy == :surfer), ground, harbor.berths(), waves)
  prove every stay in boats {
    if stay.outcome is :settled(area, _) {
      harbor.berths().has(area) and stay.guest.toy.beam <= area.width
    }
  }

  prove every stay in surfers {
    if stay.outcome is :settled(area, _) {
      any spot: Tile {
        area == spot.square(1) and is_surf(spot, ground, harbor.berths())
      }
    }
  }

  Verdict { harbor, ground, waves, berths, stays: boats + surfers }
}

// The berths are this harbor's, measured on these waves, and every guest chose by the rules.
pub spec fn Verdict.is_fair(self, harbor: Harbor, guests: [Guest]) -> Bool {
  boats = guests.filter(guest => guest.toy != :surfer)
  surfers = guests.filter(guest => guest.toy == :surfer)
  @harbor == harbor
    and @ground == harbor.ground()
    and @berths.map(berth => berth.area) == harbor.berths()
    and (every berth in @berths { berth.is_measured_on(@waves) })
    and @stays.map(stay => stay.guest) == boats + surfers
    and are_moored_fairly(@stays[..boats.size], @ground, @berths)
    and are_surfing_fairly(@stays[boats.size..], @ground, harbor.berths(), @waves)
}

// Whatever the rules say, no guest is put on a piece, in too small a place, or in another's water.
pub spec fn Verdict.is_safe(self) -> Bool {
  every turn, stay in @stays {
    if stay.outcome is :settled(area, _) {
      stay.guest.toy.beam <= min(area.width, area.height)
        and (every tile: Tile {
          if area.has(tile) { @ground.at(tile) == :water }
        })
        and every other in @stays[..turn] {
          if other.outcome is :settled(theirs, _) { not theirs.overlaps(area) }
        }
    }
  }
}

pub fn Verdict.is_everyone_happy(self) -> Bool {
  claim result == every stay in @stays {
    stay.outcome is :settled(_, waves)
      and if stay.guest.toy == :surfer {
        waves >= stay.guest.wish
      } else {
        waves <= stay.guest.wish
      }
  }

  @stays.all(stay => stay.is_happy())
}

// The stays in the order of a guest list, which may have a surfer ahead of a boat.
pub fn Verdict.stays_of(self, guests: [Guest]) -> List<Stay> {
  guests.flat_map(guest => @stays.filter(stay => stay.guest == guest))
}

// The water that the narrowest guest who's shut out can't get to. It's empty if nobody is.
pub fn Verdict.out_of_reach(self) -> List<Tile> {
  shut_out = @stays.filter(stay => stay.outcome == :no_channel)
  beam = shut_out.map(stay => stay.guest.toy.beam).min() else return []
  chart = Chart(@ground, beam, open_water)
  water = all_tiles().filter(tile => fits(@ground, 1, tile))
  reached = water.filter(spot => chart.reaches(spot)).map(spot => spot.square(beam))
  water.filter(tile => not reached.any(area => area.has(tile)))
}

fn boat_stays(boats: [Guest], ground: Grid<Ground>, berths: [Berth]) -> List<Stay> {
  proved require every later in 0..berths.size {
    every earlier in 0..later { berths[earlier].area != berths[later].area }
  }

  claim result.size == boats.size and every i in 0..boats.size { result[i].guest == boats[i] }
  claim are_moored_fairly(result, ground, berths)

  choices = moor(ground, berths, boats.map(boat => boat.toy.beam))
  var stays = List<Stay>()
  for i, guest in boats {
    invariant stays.size == i
    invariant every b, berth in berths { is_free(berth.area, stays) == not choices[..i].has(b) }
    invariant are_moored_fairly(stays, ground, berths)

    outcome = match choices[i] {
      some(chosen) => Outcome.settled(berths[chosen].area, berths[chosen].waves)
      none => why_no_berth(guest.toy.beam, berths, choices[..i])
    }

    stays.push(Stay { guest, outcome })
  }

  stays
}

fn why_no_berth(beam: Beam, berths: [Berth], taken: [Int?]) -> Outcome {
  claim result is not :settled(_, _)
  claim (result == :nothing_fits) == every berth in berths { berth.area.width < beam }
  claim (result == :no_channel)
    == any i, berth in berths { berth.area.width >= beam and not taken.has(i) }

  var outcome = Outcome.nothing_fits
  for i, berth in berths {
    if berth.area.width < beam { continue }
    if not taken.has(i) { return :no_channel }
    outcome = :all_taken
  }

  outcome
}

fn surfer_stays(
  surfers: [Guest],
  ground: Grid<Ground>,
  berths: [Area],
  waves: Grid<Int>,
) -> List<Stay> {
  claim result.size == surfers.size and every i in 0..surfers.size { result[i].guest == surfers[i] }
  claim are_surfing_fairly(result, ground, berths, waves)

  surf = surfable_tiles(Chart(ground, 1, open_water), berths)
  prove every tile: Tile { surf.has(tile) == is_surf(tile, ground, berths) }
  var stays = List<Stay>(), taken = List<Tile>()
  for guest in surfers {
    invariant are_surfing_fairly(stays, ground, berths, waves)
    invariant every tile: Tile {
      has_elbow_room(tile, stays) == every other in taken { other.steps_to(tile) >= 3 }
    }

    if roughest_spot(surf, waves, taken) is some(spot) {
      taken.push(spot)
      stays.push(Stay { guest, outcome: :settled(spot.square(1), waves.at(spot)) })
    } else {
      stays.push(Stay { guest, outcome: if surf.is_empty() { :no_channel } else { :all_taken } })
    }
  }

  stays
}
