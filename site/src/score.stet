// How the level is going, and the way on to the next one, to making a puzzle, or to sending one
// back.
import icons { Icon }
import ./bath { turn_to_bath }
import ./making
import ./play
import ./rules/levels { levels }
import ./rules/progress { Medal, medal_for }
import ./sharing { LinkField }

pub view Score() {
  live stays = play.verdict.stays
  live used = play.harbor.placed.size
  live medal = if play.verdict.is_everyone_happy() {
    medal_for(play.level, @used)
  } else {
    Medal.unsolved
  }

  <section class="score" class.won={@medal != :unsolved} aria-label="Score">
    <h3 role="status">
      <MedalBadge medal={@medal}/>
      match @medal {
        :unsolved => "{@stays.count(stay => stay.is_happy())} of {@stays.size} happy"
        :solved => "Everyone’s happy!"
        :gold => "Happy, and on par!"
      }
    </h3>
    <p>{tally(@used)}</p>
    if @medal != :unsolved and play.level_number is some(number) and number + 1 < levels.size {
      <button class="primary" on.click={play.open_level(number + 1)}>
        "Next bath"<Icon name={icons.arrow_right}/>
      </button>
    }
    if play.level.is_free_play() {
      <button
        id="make"
        on.click={
          making.open()
          turn_to_bath()
        }
      >
        "Make a puzzle"
      </button>
    }
    if play.progress.best_under_par(play.level) is some(best) {
      <BeatThat key={(play.level.id, best)} best={best}/>
    }
  </section>
}

// Its key puts the link away when the puzzle or the best changes.
view BeatThat(best: Int) {
  var code: Text? = none

  <div class="beat-that">
    <button
      class="primary"
      on.click={
        @code = sharing.code_to_beat(best)
        await sharing.copy_link(copy @code else return)
      }
    >
      "Beat that"
    </button>
    if @code is some(code) { <LinkField code={code}/> }
  </div>
}

fn tally(used: Int) -> Text {
  var text = "{used.with_noun("piece", "pieces")} used."
  if play.level.par is some(par) { text.add(" Par is {par}, for a star.") }
  if play.progress.best_in(play.level, play.rhythm) is some(best) {
    text.add(" Your best")
    if play.level.is_free_play() { text.add(" on {play.rhythm.label}") }
    text.add(" is {best}.")
  }

  text
}

pub view MedalBadge(medal: Medal) {
  match medal {
    :unsolved => {}
    :solved => <span class="medal" role="img" aria-label="solved"><Icon name={icons.check}/></span>
    :gold => <span class="medal gold" role="img" aria-label="gold star">
      <Icon name={icons.star}/>
    </span>
  }
}
