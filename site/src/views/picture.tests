// The page and the saved animation each have their own markup for a shape. These hold them
// together.
import test_tabs { BrowserTab, css, open_tab }
import ../hands { download_animation, open_with }
import ../rules/depth
import ../rules/drawing { Drawing, Part }
import ../rules/easel { Coat, Element }
import ../rules/fixtures { cornered, disc, drawing_of, fur, part }
import ../rules/pose
import ../rules/samples
import ../rules/angle

with test_tabs

// Its layers change as it turns, and the belly ties with the body. Cream and rose have their own
// edges, and a line is drawn in its paint.
fn little_bear() -> Drawing {
  drawing_of([
    part(cornered(fur(32)), side: disc(0, 2200, 900)),
    Part { ..part(disc(0, 2300, 400), side: disc(0, 2300, 300)), colour: :cream },
    Part {
      ..part(disc(900, 1500, 200), side: disc(400, 1500, 150), is_mirrored: true),
      colour: :rose,
    },
    Part { ..part(disc(0, 3000, 100), side: disc(-900, 3000, 100)), kind: :line, colour: :berry },
  ])
}

const tags: List<Text> = ["path", "g", "clipPath", "rect", "pattern"]

const names: List<Text> = [
  "id", "d", "transform", "clip-path", "fill", "stroke", "stroke-width", "opacity", "width",
  "height", "patternUnits", "patternTransform",
]

fn element_at(tab: BrowserTab, selector: Str) -> Element {
  max_depth 10

  tag = tags.first_where(tag => tab.count(css("{selector}:is({tag})")) == 1)
    else panic("an unknown tag")
  attributes =
    names.filter_map(name => { (name.lower_ascii(), try tab.attribute(css(selector), name)) })

  var children = List<Element>()
  for place in 1..=tab.count(css("{selector} > *")) {
    children.push(element_at(tab, "{selector} > :nth-child({place})"))
  }

  Element { tag: tag.lower_ascii(), attributes, children }
}

// picture.css turns the fill off.
fn coats_in(tab: BrowserTab, place: Str) -> List<Coat> {
  easel.coats(element_at(tab, "{place} .picture"), Coat { fill: "none" })
}

test "the animation paints just what the bed, the sheets and the turnaround do, coat for coat" {
  set_time_limit(300s)
  tab = open_with(little_bear())
  if each(false, true) { tab.click("Wobble") }
  file = easel.parse(download_animation(tab))
  frames = easel.frames_of(file).map(frame => easel.coats(frame, Coat {}.styled(file)))
  expect frames[0].size == 21
  expect coats_in(tab, ".front") == frames[0] and coats_in(tab, ".side") == frames[10]
  for eighth in 0..8 {
    expect coats_in(tab, ".turnaround li:nth-child({eighth + 1})") == frames[eighth * 5]
  }

  for number in [0, 1, 10, 13, 20, 27, 30, 39] {
    tab.type("Roll", "{number * 9}")
    expect coats_in(tab, ".bed") == frames[number]
  }

  saved = file.children.first_where(child => child.tag == "pattern") else panic("no hatching")
  shown = element_at(tab, "#hatching")
  expect saved.all().map(part => (part.tag, part.attributes.sorted()))
    == shown.all().map(part => (part.tag, part.attributes.sorted()))
}

test "the bed keeps the brown bear's layers in order as it turns to and fro" {
  set_time_limit(120s)
  tab = open_tab("/")
  solids = depth.solids(samples.brown_bear())
  for degrees in [0, 1, 89, 91, 270, 180, -1, -135, 360] {
    tab.type("Roll", "{degrees}")
    shapes = pose.pose(solids, angle.wrapped(degrees * 10))
    expect tab.count(css(".bed .shape")) == shapes.size
    for layer, shape in shapes {
      id = "[data-part='{shape.id.part}'][data-twin='{shape.id.is_twin}']"
      expect tab.count(css(".bed .shape:nth-child({layer + 1}){id}")) == 1
    }
  }
}

test "no two pictures share a clip" {
  set_time_limit(120s)
  tab = open_with(little_bear())
  places = [".bed", ".front", ".side"] + List.filled_by(8, i => ".turnaround li:nth-child({i + 1})")
  for place in places {
    for element in element_at(tab, "{place} .picture").all() {
      if element.get("id") is some(id) { expect tab.count(css("[id='{id}']")) == 1 }
    }
  }
}
