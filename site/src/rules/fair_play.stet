// What it means for the guests to have chosen by the rules, in terms of the stays that the page
// shows. Only claims use this. Each guest is judged against the stays that came before its own.
import ./grid { Grid, Tile }
import ./guests { Outcome, Stay }

pub spec fn are_surfing_fairly(stays: [Stay], surf: [Tile], waves: Grid<Int>) -> Bool {
  every turn in 0..stays.size { has_roughest_spot(stays[turn].outcome, stays[..turn], surf, waves) }
}

// A surfer gets the roughest tile that has elbow room, and goes without only if none has.
pub spec fn has_roughest_spot(outcome: Outcome, earlier: [Stay], surf: [Tile], waves: Grid<Int>) -> Bool {
  match outcome {
    :settled(area, height) => any spot in surf {
      area == spot.square(1)
        and height == waves.at(spot)
        and has_elbow_room(spot, earlier)
        and every other in surf { if has_elbow_room(other, earlier) { waves.at(other) <= height } }
    }
    :all_taken => not surf.is_empty() and every tile in surf { not has_elbow_room(tile, earlier) }
    :no_channel => surf.is_empty()
    :nothing_fits => false
  }
}

// The three steps are spelled out again here, so that a slip in surf.stet can't change the rule too.
pub spec fn has_elbow_room(tile: Tile, surfers: [Stay]) -> Bool {
  every surfer in surfers {
    if surfer.outcome is :settled(area, _) { (area.x - tile.x).abs() + (area.y - tile.y).abs() >= 3 }
  }
}
