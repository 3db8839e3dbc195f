import codec
import test_tabs { css, open_tab }
import ../hands {
  blank_sheets, draw, draw_oval, front, open_with, part_count, part_names, path_of, shape_in, side,
  stroke,
}
import ../rules/brown
import ../rules/colours { Colour }
import ../rules/fixtures { at, disc, drawing_of, part }
import ../rules/tracing { Kind }

with test_tabs

test "a part is selected from the list, renamed and painted, with its twin" {
  set_time_limit(120s)
  tab = open_tab("/")
  tab.click("Select Ear")
  tab.type("Name", "Lug")
  tab.click("Moss")
  expect tab.attribute("Select Lug", "aria-pressed") == "true"
  expect tab.count(css(".bed .shape:has(path[fill='#86a862'])")) == 2
  tab.type("Name", " ")
  expect tab.is_visible("Select Unnamed part")
}

test "the mirror switch takes a twin away, and gives the same one back" {
  set_time_limit(120s)
  tab = open_tab("/")
  twin = shape_in(".bed", brown.arm, is_twin: true)
  before = path_of(tab, twin)
  tab.click("Select Arm")
  tab.click("Mirrored")
  expect tab.count(twin) == 0 and tab.count(shape_in(".bed", brown.arm)) == 1
  tab.click("Mirrored")
  expect path_of(tab, twin) == before
}

test "deleting a part deletes its twin, and nothing else" {
  set_time_limit(120s)
  tab = open_tab("/")
  expect tab.count(css(".bed .shape")) == 25 and part_count(tab) == brown.part_count
  tab.click("Select Arm")
  tab.click("Delete part")
  expect tab.count(css(".bed .shape")) == 23 and part_count(tab) == brown.part_count - 1
  expect tab.count(css(".bed .shape[data-part='{brown.arm}']")) == 0
}

test "a side that's handed back to the page is marked as guessed" {
  set_time_limit(120s)
  tab = open_tab("/")
  drawn = path_of(tab, shape_in(".side", brown.belly))
  tab.click("Select Belly")
  tab.click("Guess the side")
  expect tab.has_text("Select Belly", "guessed") and tab.is_disabled("Side is guessed")
  expect path_of(tab, shape_in(".side", brown.belly)) != drawn
}

test "moving the brim under the cap in the list puts it under the cap, since they tie in depth" {
  set_time_limit(120s)
  tab = open_tab("/")
  brim_over_cap =
    css(".bed .shape[data-part='{brown.nightcap}'] ~ .shape[data-part='{brown.brim}']")
  expect tab.count(brim_over_cap) == 1
  tab.focus(css(".parts li:first-child button:not(.part)"))
  for key in ["space", "down", "space"] { tab.press(key) }
  expect part_names(tab)[..3] == ["Nightcap", "Brim", "Pompom"]
  expect tab.count(brim_over_cap) == 0
}

test "a part that's picked on a sheet is scrolled into view in the list" {
  set_time_limit(120s)
  tab = open_tab("/")
  stroke(tab, side, [(-1050, 3280)])
  expect tab.value("Name") == "Tail"
  expect tab.bounding_box("Select Tail").overlaps(tab.bounding_box(css("#part-rows")))
}

test "a Sky line's thumbnail is the same blue as the line on the bed" {
  set_time_limit(120s)
  tab = open_tab("/")
  tab.click("Line")
  stroke(tab, front, [(300, 1700), (900, 1600)])
  tab.click("Sky")
  expect tab.attribute(shape_in(".bed", brown.added), "stroke") == "#74a5d6"
  expect tab.attribute(css("[aria-pressed=true] .thumbnail :last-child"), "stroke") == "#74a5d6"
}

// The list is about as light as Cream, whose red, green and blue add up to 658.
fn stands_out(colour: Str) -> Bool {
  (codec.from_hex(colour[1..]) else panic("not a colour")).sum(level => Int(level)) < 450
}

test "any thumbnail has the colour that the bed shows, and an edge that stands out from the list" {
  set_time_limit(120s)
  (kind, painted) = each((Kind.line, "stroke"), (Kind.filled, "fill"))
  tab = open_with(drawing_of([Part { ..part(disc(0, 900, 300)), kind }]))
  tab.click("Select Part")
  (bottom, top) = (css(".thumbnail :first-child"), css(".thumbnail :last-child"))
  for colour in Colour.all {
    tab.click(colour.label)
    expect tab.count(css(".bed .shape path[{painted}='{colour.paint}']")) > 0
    expect tab.attribute(top, painted) == "{colour.paint}"
    expect stands_out(tab.attribute(bottom, "stroke") else panic("no edge"))
  }

  // A line's paint mustn't cover its edge.
  widths = [bottom, top].filter_map(coat => tab.attribute(coat, "stroke-width")?.to_float())
  expect kind == :filled or widths[0] >= widths[1] + 1.0
}

test "a new part is named after its tool, with the lowest number that's free" {
  set_time_limit(120s)
  tab = blank_sheets()
  for number in 0..2 { draw_oval(tab, number) }
  expect part_names(tab) == ["Oval 2", "Oval 1"]
  for button in ["Select Oval 1", "Delete part"] { tab.click(button) }
  draw_oval(tab, 2)
  draw(tab, "Line", front, [at(-500, 3000), at(500, 3000)])
  expect part_names(tab) == ["Line 1", "Oval 1", "Oval 2"]
}
