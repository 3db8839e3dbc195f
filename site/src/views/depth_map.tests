import test_tabs { css, open_tab }

test "the map pins the tail behind the spine, and swings it to the left at 90°" with test_tabs {
  set_time_limit(120s)
  tab = open_tab("/")
  tab.click("Select Tail")
  pin = css(".pin.chosen")
  expect tab.attribute(pin, "cx") == "0" and tab.attribute(pin, "cy") == "-1000"
  tab.type("Roll", "90")
  map = tab.bounding_box(css(".depth-map svg"))
  expect tab.bounding_box(pin).x < map.x + map.width * 0.4
}
