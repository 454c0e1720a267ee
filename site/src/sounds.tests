import test_tabs { wait }
import ./helpers { open_game, stroke }

type FakeSpeaker { allows: Bool }

FakeSpeaker is Speaker {
  fn is_allowed(self) -> Bool { @allows }
  fn play(self, _tone: Tone) {}
}

test "no tone is kept for later while the browser holds sound back"
    with test_tabs, Speaker = FakeSpeaker { allows: false } {
  tab = open_game()
  wait(500ms)
  stroke(tab, [(16, 10), (16, 7)])
  wait(500ms)
  expect tab.is_visible("Next bath") and Speaker.play.calls.size == 0
}

test "a piece rises in pitch going in and falls coming out, a win toots, and Sound stops it all"
    with test_tabs, Speaker = FakeSpeaker { allows: true } {
  set_time_limit(3m)
  tab = open_game()
  tab.click("4")
  for tile in [(22, 7), (23, 6)] {
    wait(500ms)
    stroke(tab, [tile])
  }

  wait(500ms)
  tab.click("Undo")
  wait(500ms)
  tab.click("Sound")
  tab.click("Redo")
  wait(500ms)
  expect Speaker.play.calls.map(call => Int(call.args.tone.to_hertz))
    == [620, 620, 392, 494, 587, 784, 220]
}
