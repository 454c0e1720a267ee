import test_tabs { css, wait }
import ./helpers { bath, color_at, look_of, open_game, pieces_left }

with test_tabs

test "the first level's harbor is drawn, with waves rolling into it" {
  tab = open_game()
  wait(1s)
  expect [look_of(tab, 13, 1), look_of(tab, 14, 1), look_of(tab, 23, 4)]
    == ["quay", "water", "sponge"]
  before = color_at(tab, 9.5, 6.5)
  wait(500ms)
  expect color_at(tab, 9.5, 6.5) != before
}

test "on a phone the bath stands on end, and a finger builds where it touches" {
  tab = open_game()
  tab.resize(390, 800)
  width = tab.bounding_box(bath()).width
  tile = width / 14.5

  // This is column 16, from row 10 to row 8. Rows run from right to left.
  tab.finger_down(bath(), width - 11.75 * tile, 18.5 * tile)
  tab.finger_move(bath(), width - 9.75 * tile, 18.5 * tile)
  tab.finger_up()
  expect pieces_left(tab) == ["9 left"] and tab.is_visible("Next bath")
  tab.click("Free play")
  expect not tab.overflows_horizontally(css("html"))
}

test "random presses never break the page" {
  set_time_limit(3m)
  open_game().run_random_steps(30)
}
