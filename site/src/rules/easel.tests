// Reads SVG as a browser would paint it, one coat after another. It shares no code with the page,
// so two pictures can be compared however their markup is arranged.
import html
import ./geometry { Point }

pub data Element { tag: Text, attributes: List<(Text, Text)>, children: List<Element> = [] }

pub fn Element.get(self, name: Str) -> Text? {
  @attributes.first_where(((key, _)) => key == name.lower_ascii()).map(((_, value)) => value)
}

pub fn Element.needs(self, name: Str) -> Text { @get(name) else panic("an attribute is missing") }

// The element and everything inside it, in the file's order.
pub fn Element.all(self) -> List<Element> {
  var found: List<Element> = [self]
  for child in @children { found.append(child.all()) }
  found
}

// Names of tags and attributes are in lower case.
pub fn parse(svg: Str) -> Element {
  var open: List<Element> = [Element { tag: "file", attributes: [] }]
  for token in html.tokens(svg) {
    match token {
      :start(tag) => {
        open.push(Element { tag: tag.name, attributes: tag.attributes })
        if not tag.is_self_closing { continue }
      }
      :end(name) => if name != open[open.size - 1].tag { panic("the tags aren't nested") }
      else => continue
    }

    closed = open.pop() else never
    open[open.size - 1].children.push(closed)
  }

  [file] = open else panic("a tag is left open")
  file.children[0]
}

// The frames of a saved animation.
pub fn frames_of(film: Element) -> List<Element> {
  film.all().filter(element => element.get("class") == "frame")
}

// One path, filled or stroked. The defaults are SVG's.
pub data Coat {
  path: Text = "",
  shift: Point = Point { x: 0, y: 0 },
  fill: Text = "black",
  stroke: Text = "none",
  stroke_width: Text = "1",
  clip: (Text, Point)? = none,
}

// The coats that an element paints, from the bottom up. Whatever it refers to has to be inside it.
pub fn coats(picture: Element, inherited: Coat) -> List<Coat> {
  named = picture.all().filter(element => element.get("id") is not none)
  picture.children.flat_map(child => paint(child, inherited.styled(picture), named))
}

pub fn Coat.styled(self, element: Element) -> Coat {
  Coat {
    ..self,
    fill: element.get("fill") else @fill,
    stroke: element.get("stroke") else @stroke,
    stroke_width: element.get("stroke-width") else @stroke_width,
  }
}

const understood: List<Text> = [
  "id", "class", "data-part", "data-twin", "d", "href", "x", "y", "transform", "clip-path", "fill",
  "stroke", "stroke-width",
]

fn paint(element: Element, inherited: Coat, named: [Element]) -> List<Coat> {
  if element.attributes.any(((name, _)) => not understood.has(name)) {
    panic("an unknown attribute")
  }

  var coat = inherited.styled(element)
  coat.shift = coat.shift.plus(shift_of(element))
  if element.get("clip-path") is some(url) {
    [edge] = find(named, url[4..url.size - 1]).children else panic("a clip isn't one path")
    coat.clip = (edge.needs("d"), coat.shift.plus(shift_of(edge)))
  }

  match element.tag {
    "path" => [Coat { ..coat, path: element.needs("d") }]
    "use" => paint(find(named, element.needs("href")), coat, named)
    "g" => element.children.flat_map(child => paint(child, coat, named))
    "clippath" => []
    else => panic("an unknown tag")
  }
}

fn find(named: [Element], link: Str) -> Element {
  [found] = named.filter(element => "#{element.needs("id")}" == link)
    else panic("an id is missing or repeated")
  found
}

// How far an element is moved, by `translate(x y)` or by its own x and y.
pub fn shift_of(element: Element) -> Point {
  own = pair("{element.get("x") else "0"} {element.get("y") else "0"}")
  transform = element.get("transform") else return own
  own.plus(pair(transform.strip_prefix("translate(")?.strip_suffix(")") else panic("not a shift")))
}

// Reads "3 4" or "3,4". A lone "3" has a y of 0.
pub fn pair(text: Str) -> Point {
  spaced = text.replace(",", " ")
  (x, y) = spaced.cut(' ')
  Point { x: x.to_int() else panic("no x"), y: (y else "0").to_int() else panic("no y") }
}

test "the easel follows inheritance, shifts, clips and reuse" {
  picture = parse(
    `<svg stroke="red"><clipPath id="c"><path id="p" d="M1,2"/></clipPath>`
      + `<g transform="translate(5 6)" clip-path="url(#c)" fill="blue"><use href="#p" x="1"/></g>`
      + `<path d="M3,4" stroke="green"/></svg>`
  )

  clip = ("M1,2", Point { x: 5, y: 6 })
  expect coats(picture, Coat {}) == [
    Coat { path: "M1,2", shift: Point { x: 6, y: 6 }, fill: "blue", stroke: "red", clip },
    Coat { path: "M3,4", stroke: "green" },
  ]
}
