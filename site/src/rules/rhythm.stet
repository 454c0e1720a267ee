// How the bather slides. Time is counted in ticks, which are sixtieths of a second.

// The period is the ticks in one slide, there and back.
pub table Rhythm | label: Str | period: Int {
  lazy           | "Lazy"     | 90
  steady         | "Steady"   | 60
  giddy          | "Giddy"    | 40
}

// How hard the bather is pushing, from -1 to 1. Bhaskara's formula stands in for a sine, since
// browsers don't all round a sine alike.
pub fn Rhythm.stroke(self, tick: Int) -> F32 {
  half = @period / 2
  along = tick.floor_mod(half)
  arch = along * (half - along)
  size = F32(16 * arch) / F32(5 * half * half - 4 * arch)
  if tick.floor_mod(@period) < half { size } else { -size }
}

expect [0, 15, 30, 45, 60].map(tick => Rhythm.steady.stroke(tick)) == [0.0, 1.0, 0.0, -1.0, 0.0]

test "the slide back undoes the slide forth, so the bath never fills" (rhythm: Rhythm, tick: u16) {
  expect rhythm.stroke(Int(tick) + rhythm.period / 2) == -rhythm.stroke(tick)
}
