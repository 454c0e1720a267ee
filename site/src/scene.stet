// What's moving in the bath. It's only for show, and has no say in how a harbor is judged.
import ./rules/rhythm { Rhythm }
import ./rules/water { Water }

const ticks_per_second = 60.0

pub data Scene { water: Water, rhythm: Rhythm, tick: Int = 0, seconds: F64 = 0.0 }

pub fn Scene.advance(edit self, seconds: F64) {
  @seconds += seconds
  while F64(@tick) < (@seconds * ticks_per_second).round() {
    @water.step(@rhythm, @tick)
    @tick += 1
  }
}

// Where the bather is, from -1 to 1. The push is hardest halfway along a slide.
pub fn Scene.slide(self) -> F64 { F64(@rhythm.stroke(@tick - @rhythm.period / 4)) }
