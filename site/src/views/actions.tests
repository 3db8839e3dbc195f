import codec
import json
import sha256
import test_tabs { css, open_tab }
import ../hands {
  download_animation, download_drawing, open_file, part_count, path_of, paths_in, reel_of, shape_in,
  start_with,
}
import ../rules/brown
import ../rules/drawing { Part, max_parts }
import ../rules/fixtures { densest, drawing_of, early_bear, part }

with test_tabs

test "a saved drawing opens in another browser just as it was" {
  set_time_limit(120s)
  tab = open_tab("/")
  start_with(tab, "Panda")
  other = open_tab("/", browser: "friend")
  open_file(other, download_drawing(tab))
  expect other.texts(css(".part")) == tab.texts(css(".part"))
  expect paths_in(other, ".side") == paths_in(tab, ".side")
}

test "the largest drawing opens, outlasts a reload, and is saved just as it was" {
  set_time_limit(300s)
  widest = Part { ..part(densest(), side: densest()), name: "\u{1}".repeat(30) }
  file = json.encode(drawing_of(List.filled(max_parts, widest)))
  tab = open_tab("/")
  open_file(tab, file)
  tab.reload()
  expect part_count(tab) == max_parts
  expect download_drawing(tab) == file
}

// The sums are of the paths that the page showed when it saved this file.
test "an early file opens, and looks and rolls exactly as it did" {
  set_time_limit(120s)
  tab = open_tab("/")
  start_with(tab, "Panda")
  open_file(tab, early_bear)
  expect part_count(tab) == brown.part_count
  for (degrees, sum) in [
    (0, "3e4334e0b589468f2afb415772095951925ce4169391db6bcd0d9c4aeebb635c"),
    (90, "6103b3487c98ba7590387a02c0793d51408971e6734f7750fd67b81d392b0635"),
    (45, "170254e5eb02c447b6e930972f7e19b2de833962205e9a668886aec213eb5de8"),
    (200, "6552755d7029e9cb82f8aea34bd0be458b144cd10812c2b706b5485a51fac4a1"),
  ] {
    tab.type("Roll", "{degrees}")
    paths = List.filled_by(brown.part_count, part => path_of(tab, shape_in(".bed", part)))
    expect codec.hex(sha256.sha256(paths.join("\n"))) == sum
  }
}

test "a file that isn't a drawing is refused, and the bear is kept" {
  set_time_limit(120s)
  text = each("hello", `{"name": "some other JSON"}`, `{"parts": [{"id": 0}]}`)
  tab = open_tab("/")
  open_file(tab, text)
  expect tab.is_visible("That file isn't a drawing that was saved from this page.")
  expect part_count(tab) == brown.part_count
}

test "the animation's frames have the outlines that the bed shows" {
  set_time_limit(120s)
  tab = open_tab("/")
  frames = reel_of(download_animation(tab)).frames
  expect frames.size == 40
  for number in [0, 10, 13] {
    tab.type("Roll", "{number * 9}")
    expect frames[number].contains(path_of(tab, shape_in(".bed", brown.arm, is_twin: true)))
  }
}

test "the saved files are named bear.json and rolling-bear.svg" {
  set_time_limit(120s)
  tab = open_tab("/")
  download_drawing(tab)
  download_animation(tab)
  expect tab.downloads().map(file => file.name) == ["bear.json", "rolling-bear.svg"]
}
