// Measures ink as a browser would draw it, from its SVG text. It shares no sums with the page.
import ./geometry { Point }

pub data Spot { x: F64, y: F64 }

pub fn spots(points: [Point]) -> List<Spot> {
  points.map(point => Spot { x: F64(point.x), y: F64(point.y) })
}

pub fn closed(line: [Spot]) -> List<Spot> { line + [line[0]] }

// Reads a polyline's points, or a path of M, L, C, S and Z, as a line of short straight pieces.
pub fn read(svg: Str) -> List<Spot> {
  var line = List<Spot>(), given = List<Spot>(), command: u8 = 'L'
  var last_handle = Spot { x: 0.0, y: 0.0 }
  for word in svg.split(' ') {
    if word == "Z" { return closed(line) }
    has_command = word[0] is 'A'..='Z'
    if has_command { command = word[0] }
    given.push(read_spot(if has_command { word[1..] } else { word }))
    match (command, given.size) {
      ('M' | 'L', 1) => line.push(given[0])
      ('C', 1 | 2) | ('S', 1) => continue
      ('C', 3) | ('S', 2) => {
        from = line[line.size - 1]
        leaving = if command == 'C' { given[0] } else { between(last_handle, from, 2.0) }
        last_handle = given[given.size - 2]
        line.extend(curve(from, leaving, last_handle, given[given.size - 1]))
      }
      else => panic("an unknown command")
    }

    given.clear()
  }

  line
}

fn read_spot(word: Str) -> Spot {
  (x, some(y)) = word.cut(',') else panic("no comma")
  Spot { x: x.to_float() else panic("no x"), y: y.to_float() else panic("no y") }
}

fn curve(a: Spot, b: Spot, c: Spot, d: Spot) -> List<Spot> {
  steps = ((length([a, b, c, d]) / 2.0).sqrt()).to_int_clamped(0, 1000) + 2
  List.filled_by(steps, step => {
    t = F64(step + 1) / F64(steps)
    middle = between(b, c, t)
    between(between(between(a, b, t), middle, t), between(middle, between(c, d, t), t), t)
  })
}

fn between(a: Spot, b: Spot, t: F64) -> Spot {
  Spot { x: a.x + (b.x - a.x) * t, y: a.y + (b.y - a.y) * t }
}

fn distance(a: Spot, b: Spot) -> F64 { (a.x - b.x).hypot(a.y - b.y) }

pub fn length(line: [Spot]) -> F64 {
  var total = 0.0
  for i in 1..line.size { total += distance(line[i - 1], line[i]) }
  total
}

// The farthest that either line is from the other, anywhere along it.
pub fn gap(first: [Spot], second: [Spot]) -> F64 { max(stray(first, second), stray(second, first)) }

// The farthest that this line is from the other.
pub fn stray(line: [Spot], other: [Spot]) -> F64 {
  var worst = 0.0, edge = 0
  for i, from in line {
    to = line[min(i + 1, line.size - 1)]
    steps = (distance(from, to) / 2.0).to_int_clamped(0, 10_000) + 1
    for step in 0..steps {
      spot = between(from, to, F64(step) / F64(steps))

      // The search begins at the edge that was last nearest, and ends if this spot isn't the worst.
      var least = F64.infinity()
      first = edge
      for tried in 0..other.size {
        next = (first + tried) % other.size
        found = distance_to_edge(spot, other[next], other[min(next + 1, other.size - 1)])
        if found < least { (least, edge) = (found, next) }
        if least <= worst { break }
      }

      worst = max(worst, least)
    }
  }

  worst
}

fn distance_to_edge(spot: Spot, a: Spot, b: Spot) -> F64 {
  if a == b { return distance(spot, a) }
  t = ((spot.x - a.x) * (b.x - a.x) + (spot.y - a.y) * (b.y - a.y)) / distance(a, b).powi(2)
  distance(spot, between(a, b, t.clamp(0.0, 1.0)))
}

test "the ruler finds a missed tip, a bulge and a missing edge" {
  expect gap(read("0,0 50,40 100,0"), read("M0,0 L100,0")) == 40.0
  expect gap(read("0,0 200,0"), read("M0,0 C0,40 100,40 100,0 S200,-80 200,0")) > 45.0
  expect gap(read("0,0 0,90 60,90 60,0"), read("M0,0 L0,90 60,90 60,0 Z")).is_near(30.0, 1.0)
}
