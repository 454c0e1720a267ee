import site
import widgets/dialog
import widgets/tabs
import widgets/toasts
import widgets/tooltips
import ./bath { Bath }
import ./commands { Help }
import ./guest_list { GuestList }
import ./options { Options }
import ./play
import ./puzzle_list { Puzzles }
import ./rules/levels { levels }
import ./score { MedalBadge, Score }
import ./sounds { BrowserSpeaker, Speaker }
import ./toy_box { ToyBox }

const config = site.Config { base: "./", wasm: ["site/src/rules/survey", "site/src/art/ripples"] }

with Speaker = BrowserSpeaker {}

view Page() {
  claim never uses Speaker.play except [sounds.sound]

  <main class="light" on.keydown={commands.hear(event)}>
    <header>
      <h1>"Bathtub Harbor"</h1>
      <LevelTabs/>
      <Puzzles/>
      <Help/>
    </header>
    <tabs.Panel id="levels" class="level">
      <hgroup>
        <h2><bdi>{play.level.title}</bdi></h2>
        <p>{play.level.brief}</p>
      </hgroup>
      <Bath key={play.level.id}/>
      <ToyBox/>
      <aside><GuestList/><Score/><Options/></aside>
    </tabs.Panel>
    <dialog.ConfirmDialog/>
    <toasts.ToastList/>
    <tooltips.Tooltips/>
  </main>
}

view LevelTabs() {
  <tabs.Tabs
    id="levels"
    aria-label="Levels"
    items={List.filled_by(levels.size, number => number)}
    selected={play.level_number else -1}
    on.select={play.open_level(value)}
  >
    view label(number) {
      if levels[number].is_free_play() { {levels[number].title} } else { "{number + 1}" }
      <MedalBadge medal={play.progress.medal_in(levels[number])}/>
    }
  </tabs.Tabs>
}
