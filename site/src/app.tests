import test_tabs { wait }
import ./helpers { color_at, look_of, open_game }

with test_tabs

test "the first level's harbor is drawn, with waves rolling into it" {
  tab = open_game()
  wait(1s)
  expect [look_of(tab, 13, 1), look_of(tab, 14, 1), look_of(tab, 23, 4)]
    == ["quay", "water", "sponge"]
  before = color_at(tab, 9.5, 6.5)
  wait(500ms)
  expect color_at(tab, 9.5, 6.5) != before
}
