// A card for each guest, which says how it's getting on and what it wants.
import browser
import ./art/toys { draw_portrait }
import ./play
import ./rules/guests { Stay }

pub view GuestList() {
  <ol class="guests" aria-label="Guests, in the order that they choose">
    for stay in play.verdict.stays_of(play.level.guests) key stay.guest.name {
      <li class="guest" class.happy={stay.is_happy()}><GuestCard stay={stay}/></li>
    }
  </ol>
}

pub view GuestCard(stay: Stay) {
  live guest = stay.guest

  <canvas
    width="112"
    height="112"
    aria-hidden="true"
    key={stay.mood()}
    on.mount={draw_portrait(element, stay)}
  ></canvas>
  <div>
    <h3>"{@guest.name} "<small>"the {@guest.toy.name}"</small></h3>
    if stay.outcome is :settled(_, waves) {
      <strong class="waves">"{waves} mm"</strong>
      <Gauge waves={waves} wish={@guest.wish} wants_more={@guest.toy == :surfer}/>
    }
    <p>{describe(stay)}</p>
  </div>
}

// The shaded part of the gauge is where the guest wants the waves to be.
view Gauge(waves: Int, wish: Int, wants_more: Bool) {
  live wish_percent = if wants_more { 75 } else { 25 }

  <div class="gauge" aria-hidden="true">
    <div class="wish" class.high={wants_more}></div>
    <div class="reading" style.width="{min(waves * @wish_percent / wish, 100)}%"></div>
  </div>
}

fn describe(stay: Stay) -> Text {
  (wish, toy) = (stay.guest.wish, stay.guest.toy)
  if toy == :surfer {
    return match stay.outcome {
      :settled(_, _) if stay.is_happy() => "Stoked! Likes {wish} mm or more."
      :settled(_, _) => "Bored. Wants {wish} mm or more."
      :nothing_fits => panic("a surfer needs no berth")
      :no_channel => "Can’t get to any surf."
      :all_taken => "All the surf in reach is taken."
    }
  }

  match stay.outcome {
    :settled(_, _) if stay.is_happy() => "Snug! Likes {wish} mm or less."
    :settled(_, _) => "Seasick. Wants {wish} mm or less."
    :nothing_fits => "Needs a {toy.name} jetty."
    :no_channel => "Needs a way in, {Int(toy.beam).with_noun("tile", "tiles")} wide."
    :all_taken => "Every berth that fits is taken."
  }
}
