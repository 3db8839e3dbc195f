import test_tabs { BrowserTab, css, open_tab, wait }

with test_tabs

fn reading(tab: BrowserTab) -> Text { tab.texts(css(".reading"))[0] }

test "a poke rolls the bear over, and it grumbles until it has settled" {
  set_time_limit(120s)
  tab = open_tab("/")
  expect reading(tab) == "0° front, as drawn"
  tab.click("Poke")
  wait(600ms)
  expect reading(tab).ends_with("in between") and tab.is_visible("Hmph.")
  wait(2s)
  expect reading(tab) == "180° back" and not tab.is_visible("Hmph.")
}

test "a second poke in the middle of a roll is ignored" {
  set_time_limit(120s)
  tab = open_tab("/")
  tab.click("Poke")
  wait(1s)
  tab.click("Poke")
  wait(4s)
  expect tab.value("Roll") == "180"
}

test "the bear turns back at the edge of the bed" {
  set_time_limit(120s)
  tab = open_tab("/")
  tab.set_frame_rate(10)
  for stop in ["180", "360", "180", "0", "-180"] {
    tab.click("Poke")
    wait(3s)
    expect tab.value("Roll") == stop
  }
}

test "the slider takes over from a roll" {
  set_time_limit(120s)
  tab = open_tab("/")
  tab.click("Poke")
  wait(600ms)
  tab.type("Roll", "-270")
  wait(3s)
  expect reading(tab) == "90° side, as drawn"
}

test "the bear rolls away from the side that's poked" {
  set_time_limit(120s)
  tab = open_tab("/")
  tab.point_at("Poke the bear", tab.bounding_box("Poke the bear").width * 0.7, 150.0)
  tab.pointer_down()
  tab.pointer_up()
  wait(3s)
  expect tab.value("Roll") == "-180"
}

test "a bear that's dragged stays where it's let go" {
  set_time_limit(120s)
  tab = open_tab("/")
  span = tab.bounding_box(css("#track")).width
  middle = tab.bounding_box("Poke the bear").width / 2.0
  tab.point_at("Poke the bear", middle, 150.0)
  tab.pointer_down()
  tab.point_at("Poke the bear", middle + span * 45.5 / 720.0, 150.0)
  tab.pointer_up()
  wait(3s)
  expect reading(tab) == "45° in between"
}

test "the bear moves across the bed as it turns" {
  set_time_limit(120s)
  tab = open_tab("/")
  span = tab.bounding_box(css("#track")).width
  start = tab.bounding_box("Poke the bear").x
  tab.type("Roll", "180")
  expect tab.bounding_box("Poke the bear").x.is_near(start + span / 4.0, 1.0)
}
