// The outlines and drawings that the tests share, and ways to measure their ink.
import math { tau }
import random
import ./angle
import ./depth
import ./drawing { Drawing, Part }
import ./geometry { Bounds, Point, rounded_point }
import ./inking
import ./outline { Outline, mark_count, max_points }
import ./pose { Shape }
import ./ruler { Spot }
import ./tracing { Kind }

pub fn at(x: Int, y: Int) -> Point { Point { x, y } }

pub fn oval(left: Int, top: Int, right: Int, bottom: Int) -> Outline {
  tracing.oval(Bounds { left, top, right, bottom })
}

pub fn disc(x: Int, y: Int, radius: Int) -> Outline {
  oval(x - radius, y - radius, x + radius, y + radius)
}

// Turns generated numbers into a path that wanders over the sheet, and a little beyond it.
pub fn scribble(numbers: [(i8, u8)]) -> List<Point> {
  numbers.map(((x, y)) => at(Int(x) * 17, Int(y) * 18)) + [at(300, 700)]
}

// A path on the sheet, of nearly this length, that turns at random after steps of up to `stride`.
pub fn wander(seed: u64, stride: Int, length: Int) -> List<Point> {
  var rng = random.new(seed), left = F64(length)
  var path: List<Point> = [at(rng.below(4001) - 2000, rng.below(4401))]
  loop {
    (here, turn, reach) = (path[path.size - 1], tau * rng.float(), F64(stride) * rng.float())
    next = here.plus(rounded_point(reach * turn.cos(), reach * turn.sin())).nearest_on_sheet()
    left -= here.distance_to(next)
    if left < 0.0 { return path }
    path.push(next)
  }
}

// The corners of a star, clockwise from straight above its centre, at two distances by turns.
pub fn star(centre: Point, tips: Int, first: Int, second: Int) -> List<Point> {
  List.filled_by(2 * tips, i => {
    (turn, reach) = (tau * F64(i) / F64(2 * tips), F64(if i % 2 == 0 { first } else { second }))
    centre.plus(rounded_point(reach * turn.sin(), -reach * turn.cos()))
  })
}

// A path round a circle, in degrees clockwise from its top. A negative sweep runs the other way.
pub fn arc(centre: Point, radius: Int, start: Int, sweep: Int) -> List<Point> {
  List.filled_by(sweep.abs() / 6 + 1, i => {
    turn = F64(start + 6 * i * sweep.sign()).to_radians()
    centre.plus(rounded_point(F64(radius) * turn.sin(), -F64(radius) * turn.cos()))
  })
}

pub fn fur(tufts: Int) -> List<Point> { star(at(0, 2200), tufts, 900, 1100) }

// An outline of straight edges through just these points.
pub fn cornered(points: [Point]) -> Outline {
  Outline { points, marks: List.filled_by(mark_count, i => i * points.size / mark_count) }
}

// It has the most points that an outline can, and each number has as many digits as it can.
pub fn densest() -> Outline {
  cornered(List.filled_by(max_points, i => at(-1000 - i % 2 * 40, 1000 + i * 2)))
}

// An outline that a file may hold, though no pen would draw it. Its marks are bunched anyhow, and
// its points repeat, and leap between a few places that include the sheet's far corners.
pub fn oddity(seed: u64) -> Outline {
  var rng = random.new(seed)
  places = [at(-2000, 0), at(2000, 4400), at(rng.below(4001) - 2000, rng.below(4401))]
  (is_smooth, choices) = (rng.below(3) == 0, 1 + rng.below(3))
  size = if is_smooth { mark_count } else { mark_count + rng.below(30) }
  var points = List<Point>(), marks = List.filled_by(size, i => Size(i))
  for _ in 0..size { points.push(places[2 - rng.below(choices)]) }
  while marks.size > mark_count { _ = marks.remove(1 + rng.below(marks.size - 1)) }
  if is_smooth { Outline { points } } else { Outline { points, marks } }
}

// An oval, one that's been bent hard, a freehand stroke or an oddity, often at the sheet's edge.
pub fn any_outline(seed: u64, kind: Kind) -> Outline {
  var rng = random.new(seed), places = List<Point>()
  for _ in 0..4 {
    places.push(at(rng.below(6001) - 3000, rng.below(6401) - 1000).nearest_on_sheet())
  }

  round = tracing.oval(Bounds.around([places[0], places[0].toward(places[1], rng.float())]))
  match rng.below(4) {
    0 => round
    1 => round.bent(places[2], places[3].minus(places[2]))
    2 => tracing.trace(places, kind)
    else => oddity(seed)
  }
}

pub fn part(front: Outline, side: Outline? = none, is_mirrored: Bool = false) -> Part {
  Part { id: 0, name: "Part", kind: :filled, colour: :fur, is_mirrored, front, side }
}

// The parts get the ids 0, 1, 2 and so on.
pub fn drawing_of(parts: [Part]) -> Drawing {
  var drawing = Drawing()
  for part in parts { _ = drawing.add(part) }
  drawing
}

pub fn ink_of(shape: Shape) -> List<Spot> {
  ruler.read(inking.path(shape.points, shape.kind, shape.is_smooth))
}

// The ink of a part that's all there is of its drawing, turned by any number of tenths of a degree.
pub fn ink_at(drawn: Part, turned: Int, is_twin: Bool = false) -> List<Spot> {
  shapes = pose.pose(depth.solids(drawing_of([drawn])), angle.wrapped(turned))
  ink_of(shapes.first_where(shape => shape.id.is_twin == is_twin) else panic("no such shape"))
}

// The brown bear, in a file whose outlines have no marks and whose parts have no attachments.
pub const early_bear: [u8] = embed "../golden/brown_bear.json"

pub fn ears() -> Drawing {
  drawing_of([part(disc(600, 500, 200), side: disc(-100, 500, 100), is_mirrored: true)])
}

pub fn body() -> Part { part(disc(0, 2800, 1000), side: disc(0, 2800, 1000)) }

pub fn body_and_belly() -> Drawing {
  belly = part(disc(0, 2800, 500), side: oval(600, 2300, 1000, 3300))
  drawing_of([Part { ..body(), name: "Body" }, Part { ..belly, name: "Belly" }])
}

pub fn ball_and_dot() -> Drawing {
  (ball, dot) = (oval(-1000, 1200, 1000, 3200), oval(-50, 500, 50, 600))
  drawing_of([
    Part { ..part(ball, side: ball), name: "Ball" },
    Part { ..part(dot, side: dot), name: "Dot" },
  ])
}

// The ids of the parts of `attached_bear`, and of the bow that can be added to it.
pub const body_id = 0
pub const head_id = 1
pub const ear_id = 2
pub const inner_ear_id = 3
pub const nose_id = 4
pub const bow_id = 5

// The head is loose, and carries the ears and the nose. The inner ear is drawn on the left.
pub fn attached_bear() -> Drawing {
  (trunk, head) = (oval(-1000, 2100, 1000, 4000), oval(-800, 800, 800, 2200))
  ear = part(oval(500, 600, 900, 1000), side: oval(-200, 500, 200, 1000), is_mirrored: true)
  inner = part(oval(-750, 700, -550, 900), side: oval(100, 700, 300, 900), is_mirrored: true)
  nose = part(oval(-100, 1500, 100, 1700), side: oval(700, 1500, 1000, 1700))
  var drawing = drawing_of([
    Part { ..part(trunk, side: trunk), name: "Body" },
    Part { ..part(head, side: head), name: "Head" },
    Part { ..ear, name: "Ear" },
    Part { ..inner, name: "Inner ear" },
    Part { ..nose, name: "Nose" },
  ])

  drawing.attach(ear_id, head_id)
  drawing.attach(inner_ear_id, ear_id)
  drawing.attach(nose_id, head_id)
  drawing
}

// The bow isn't mirrored, and is on the left ear.
pub fn bear_with_bow() -> Drawing {
  var drawing = attached_bear()
  _ = drawing.add(Part { ..part(oval(-1000, 500, -800, 700)), name: "Bow" })
  drawing.attach(bow_id, ear_id)
  drawing
}
