import site
import widgets/dialog
import widgets/tabs
import widgets/toasts
import widgets/tooltips
import ./bath { Bath }
import ./commands { Help }
import ./guest_list { GuestList }
import ./maker { Maker }
import ./making
import ./options { Options }
import ./play
import ./puzzle_list { Puzzles }
import ./rules/levels { levels }
import ./score { MedalBadge, Score }
import ./sharing
import ./shown
import ./sounds { BrowserSpeaker, Speaker }
import ./toy_box { ToyBox }

const config = site.Config { base: "./", wasm: ["site/src/rules/survey", "site/src/art/ripples"] }

// Neither a puzzle nor the maker has a tab.
const no_tab = -1

with Speaker = BrowserSpeaker {}

view Page() {
  claim never uses Speaker.play except [sounds.sound]
  claim never uses play.apply except [shown.apply]

  <main class="light" on.keydown={commands.hear(event)}>
    <header id="top">
      <h1>"Bathtub Harbor"</h1>
      <LevelTabs/>
      <Puzzles/>
      <Help/>
    </header>
    <tabs.Panel
      id="levels"
      class="level"
      class.making={making.is_open}
      class.puzzle={play.level.is_puzzle()}
    >
      if making.is_open { <Maker/> } else if not sharing.is_arriving { <Game/> }
    </tabs.Panel>
    <dialog.ConfirmDialog/>
    <toasts.ToastList/>
    <tooltips.Tooltips/>
  </main>
}

view Game() {
  <hgroup>
    <h2><bdi>{play.level.title}</bdi></h2>
    <p>{play.level.brief}</p>
  </hgroup>
  <Bath key={play.level.id}/>
  <ToyBox/>
  <aside><GuestList/><Score/><Options offers_rhythm={play.level.is_free_play()}/></aside>
}

view LevelTabs() {
  <tabs.Tabs
    id="levels"
    aria-label="Levels"
    items={List.filled_by(levels.size, number => number)}
    selected={
      if making.is_open or sharing.is_arriving { no_tab } else { play.level_number else no_tab }
    }
    on.select={
      making.close()
      play.open_level(value)
    }
  >
    view label(number) {
      if levels[number].is_free_play() { {levels[number].title} } else { "{number + 1}" }
      <MedalBadge medal={play.progress.medal_in(levels[number])}/>
    }
  </tabs.Tabs>
}
