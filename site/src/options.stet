// The switches for how the bath looks and sounds, and for how the bather slides in free play.
import storage
import ./play
import ./rules/rhythm { Rhythm }

pub var shows_wave_map = false
pub var is_rolling = not Window.matches_media("(prefers-reduced-motion: reduce)")
live sound = storage.slot("bathtub-harbor-sound", true)
pub live has_sound = @sound.value

pub fn toggle_wave_map() { @shows_wave_map = not @shows_wave_map }

pub view Options(offers_rhythm: Bool) {
  <section class="options" aria-label="Options">
    <label><input type="checkbox" role="switch" checked={edit @shows_wave_map}/>"Wave map"</label>
    if @shows_wave_map { <p>"The highest wave on each tile, in millimeters."</p> }
    <label><input type="checkbox" role="switch" checked={edit @is_rolling}/>"Moving water"</label>
    <label>
      <input type="checkbox" role="switch" checked={@has_sound} on.change={@sound.set(checked)}/>
      "Sound"
    </label>
    if offers_rhythm {
      <div class="segmented" role="group" aria-label="How the bather slides">
        for rhythm in Rhythm.all {
          <button
            aria-pressed={play.rhythm == rhythm}
            data-tip="How the bather slides"
            on.click={play.choose_rhythm(rhythm)}
          >
            {rhythm.label}
          </button>
        }
      </div>
    }
  </section>
}
