import test_tabs { css, open_tab, wait }
import ../hands { path_of, shape_in }

with test_tabs

test "a saved drawing opens in another browser just as it was" {
  set_time_limit(120s)
  tab = open_tab("/")
  tab.click("New bear")
  tab.click("Panda")
  tab.click("Save")
  tab.click("Drawing, to open later")
  other = open_tab("/", browser: "friend")
  other.add_file("bear.json", "application/json", tab.downloads()[0].body)
  other.type("Open", "bear.json")
  wait(1s)
  expect other.texts(css(".part")) == tab.texts(css(".part"))
  expect path_of(other, shape_in(".side", 9)) == path_of(tab, shape_in(".side", 9))
}

test "a file that isn't a drawing is refused, and the bear is kept" {
  set_time_limit(120s)
  text = each("hello", `{"name": "some other JSON"}`, `{"parts": [{"id": 0}]}`)
  tab = open_tab("/")
  tab.add_file("odd.json", "application/json", text.bytes)
  tab.type("Open", "odd.json")
  wait(1s)
  expect tab.is_visible("That file isn't a drawing that was saved from this page.")
  expect tab.count(css(".part")) == 18
}

test "the animation's frames have the outlines that the bed shows" {
  set_time_limit(120s)
  tab = open_tab("/")
  tab.click("Save")
  tab.click("Animation, to show a friend")
  frames = tab.downloads()[0].text().split_text(`<g class="frame"`).list()[1..]
  expect frames.size == 40
  for number in [0, 10, 13] {
    tab.type("Roll", "{number * 9}")
    expect frames[number].contains(path_of(tab, shape_in(".bed", 5, is_twin: true)))
  }
}
