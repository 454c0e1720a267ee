// What's round the bath while a puzzle is being made.
import icons { Icon }
import unicode
import extra/sortable { Sortable }
import ./bath { Bath, turn_to_bath }
import ./guest_list { GuestCard }
import ./making
import ./options { Options }
import ./rules/design { Flaw }
import ./rules/levels { whole_fleet }
import ./rules/pieces { Kind }
import ./rules/puzzle { longest_name }
import ./sharing { LinkField }
import ./toy_box { Sample }

// How many characters the name has beyond the most that it may.
live excess = unicode.trim(making.typed_name).char_count() - longest_name

pub view Maker() {
  <hgroup>
    <h2>"Make a puzzle"</h2>
    <p>"Press or drag to loosen pieces for a friend to put in. The rest stay stuck down."</p>
  </hgroup>
  <NameField/>
  <Bath key={making.design.guests}/>
  <PuzzleToyBox/>
  <aside>
    <Readiness/>
    if making.code is some(code) { <LinkField code={code}/> }
    <Invitations/>
    <Options offers_rhythm={false}/>
  </aside>
}

view NameField() {
  <label class="puzzle-name">
    "Name"
    <input
      dir="auto"
      autocomplete="off"
      aria-invalid={@excess > 0}
      value={making.typed_name}
      on.input={making.set_name(value)}
    />
  </label>
}

view PuzzleToyBox() {
  live toy_box = making.design.toy_box()

  <div class="toy-box">
    <ul class="tools" aria-label="The puzzle’s toy box">
      for kind in Kind.all {
        <li class="tool" class.used-up={@toy_box.count(kind) == 0}>
          <Sample kind={kind}/>
          <span>"{kind.label} "<small>"× {@toy_box.count(kind)}"</small></span>
        </li>
      }
    </ul>
    <button
      class="tool"
      aria-label="Back to free play"
      on.click={
        making.close()
        Window.focus("make")
      }
    >
      <Icon name={icons.arrow_left}/><span>"Back"</span>
    </button>
  </div>
}

view Invitations() {
  <section class="guests" aria-label="Guests">
    <fieldset class="invitations">
      <legend>"Invite guests, and put them in order"</legend>
      for guest in whole_fleet key guest.name {
        <label>
          <input
            type="checkbox"
            checked={making.design.guests.has(guest)}
            on.change={making.invite(guest, checked)}
          />
          {guest.name}
        </label>
      }
    </fieldset>
    <Sortable
      items={making.verdict.stays_of(making.design.guests)}
      id={stay => stay.guest.name}
      name={stay => stay.guest.name}
      label="Guests, in the order that they choose"
      on.move={making.move_guest(value)}
    >
      view row(stay) {
        <div class="guest" class.happy={stay.is_happy()}><GuestCard stay={stay}/></div>
      }
    </Sortable>
  </section>
}

view Readiness() {
  <section class="score readiness" aria-label="Your puzzle">
    <h3 role="status">
      if making.flaw is some(flaw) { {explain(flaw)} } else { "It’s ready to send!" }
    </h3>
    <p>
      "Par is {making.design.par()}."
      if @excess > 0 {
        " The name is {@excess.with_noun("character", "characters")} too long."
      }
    </p>
    <button
      class="primary"
      disabled={making.code is none}
      on.click={await sharing.copy_link(making.code else return)}
    >
      "Copy link"
    </button>
    <button disabled={making.code is none} on.click={await try_it()}>"Try it"</button>
  </section>
}

fn try_it() {
  await sharing.open_link(copy making.code else return)
  turn_to_bath()
}

table explain(flaw: Flaw) -> Str {
  :no_name        => "Give it a name."
  :no_guest       => "Invite a guest."
  :unhappy_guest  => "Your answer must please every guest."
  :already_solved => "It’s already solved. Loosen more pieces."
}
