import test_tabs { css, open_tab, wait }

with test_tabs

test "waves roll down the bath" {
  tab = open_tab("/")
  tab.set_frame_rate(4)
  wait(1s)
  still = tab.color_at(css("canvas"), 600.0, 300.0)
  wait(3s)
  expect still.b > still.r and tab.color_at(css("canvas"), 600.0, 300.0) != still
}
