// What it means for the guests to have chosen by the rules, in terms of the stays that the page
// shows. Only claims use this. Each guest is judged against the stays that came before its own.
import ./channels { Beam, has_route, open_water }
import ./grid { Area, Grid, Tile, first_harbor_column }
import ./guests { Outcome, Stay }
import ./harbor { Ground }
import ./moorings { Berth, has_way_in }

pub spec fn are_moored_fairly(stays: [Stay], ground: Grid<Ground>, berths: [Berth]) -> Bool {
  every turn in 0..stays.size {
    has_calmest_berth(stays[turn], stays[..turn], ground, berths)
  }
}

// A boat gets the calmest free berth that it can enter, and of two that tie, the one listed first.
// It goes without only if there's none, and is then told the true reason.
pub spec fn has_calmest_berth(
  stay: Stay,
  earlier: [Stay],
  ground: Grid<Ground>,
  berths: [Berth],
) -> Bool {
  beam = stay.guest.toy.beam
  match stay.outcome {
    :settled(area, waves) => any chosen in 0..berths.size {
      berths[chosen] == Berth { area, waves }
        and is_free(area, earlier)
        and has_way_in(ground, beam, area)
        and every i, other in berths {
          if is_free(other.area, earlier) and has_way_in(ground, beam, other.area) {
            (waves, chosen) <= (other.waves, i)
          }
        }
    }
    :no_channel => (any berth in berths {
      berth.area.width >= beam and is_free(berth.area, earlier)
    })
      and every berth in berths {
        not (is_free(berth.area, earlier) and has_way_in(ground, beam, berth.area))
      }
    :all_taken => (any berth in berths { berth.area.width >= beam })
      and every berth in berths { berth.area.width < beam or not is_free(berth.area, earlier) }
    :nothing_fits => every berth in berths { berth.area.width < beam }
  }
}

pub spec fn is_free(berth: Area, boats: [Stay]) -> Bool {
  every boat in boats {
    if boat.outcome is :settled(area, _) { area != berth }
  }
}

pub spec fn are_surfing_fairly(
  stays: [Stay],
  ground: Grid<Ground>,
  berths: [Area],
  waves: Grid<Int>,
) -> Bool {
  every turn in 0..stays.size {
    has_roughest_spot(stays[turn], stays[..turn], ground, berths, waves)
  }
}

// A surfer gets the roughest surf that has elbow room, and goes without only if none has.
pub spec fn has_roughest_spot(
  stay: Stay,
  earlier: [Stay],
  ground: Grid<Ground>,
  berths: [Area],
  waves: Grid<Int>,
) -> Bool {
  match stay.outcome {
    :settled(area, height) => any spot: Tile {
      area == spot.square(1)
        and height == waves.at(spot)
        and is_surf(spot, ground, berths)
        and has_elbow_room(spot, earlier)
        and every other: Tile {
          if is_surf(other, ground, berths) and has_elbow_room(other, earlier) {
            waves.at(other) <= height
          }
        }
    }
    :all_taken => (any tile: Tile { is_surf(tile, ground, berths) }) and every tile: Tile {
      not (is_surf(tile, ground, berths) and has_elbow_room(tile, earlier))
    }
    :no_channel => every tile: Tile { not is_surf(tile, ground, berths) }
    :nothing_fits => false
  }
}

pub spec fn is_surf(tile: Tile, ground: Grid<Ground>, berths: [Area]) -> Bool {
  tile.x >= first_harbor_column
    and has_route(ground, 1, tile, open_water)
    and every berth in berths { not berth.has(tile) }
}

// The three steps are spelled out again here, so that a slip in surf.stet can't change the rule
// too.
pub spec fn has_elbow_room(tile: Tile, surfers: [Stay]) -> Bool {
  every surfer in surfers {
    if surfer.outcome is :settled(area, _) {
      (area.x - tile.x).abs() + (area.y - tile.y).abs() >= 3
    }
  }
}
