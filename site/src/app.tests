import test_tabs { css, open_tab }
import ./hands { path_of, shape_in }

with test_tabs

test "the turnaround shows what the bed does at each of its eight angles" {
  set_time_limit(120s)
  tab = open_tab("/")
  for eighth in 0..8 {
    frame = ".turnaround li:nth-child({eighth + 1})"
    tab.type("Roll", "{eighth * 45}")
    expect tab.texts(css(frame)) == ["{eighth * 45}°"]
    expect path_of(tab, shape_in(frame, 5)) == path_of(tab, shape_in(".bed", 5))
  }
}

test "the page fits a phone, even with the bear at the edge of the bed" {
  set_time_limit(120s)
  tab = open_tab("/")
  tab.resize(360, 740)
  tab.type("Roll", "360")
  expect not tab.overflows_horizontally(css("html"))
  expect tab.bounding_box("Help").y < tab.bounding_box("Undo").y + 10.0
}

test "random clicking and typing never breaks the page" {
  set_time_limit(120s)
  tab = open_tab("/")
  tab.set_frame_rate(10)
  tab.run_random_steps(60)
}
