// The bears that the page comes with. Their measurements are in tens of units, for short.
import math { tau }
import ./colours { Colour }
import ./drawing { Drawing, Part }
import ./geometry { Point, rounded_point }
import ./outline { Outline }
import ./tracing { Kind }

type Knot = (Int, Int)

pub fn brown_bear() -> Drawing {
  drawing_of(
    body(fur: :fur, limbs: :fur, belly: :cream)
      + head(fur: :fur, ears: :fur)
      + cheeks()
      + face(:cream)
      + nightcap()
  )
}

pub fn panda() -> Drawing {
  patch = pair("Eye patch", :slate, egg(42, 134, 23, 18, tilt: 30), egg(50, 134, 17, 18, tilt: 0))
  drawing_of(
    body(fur: :snow, limbs: :slate, belly: :snow)
      + head(fur: :snow, ears: :slate)
      + [patch]
      + face(:snow)
  )
}

fn body(fur: Colour = :fur, limbs: Colour = :fur, belly: Colour = :cream) -> List<Part> {
  [
    single("Tail", limbs, egg(0, 328, 23, 21), egg(-98, 328, 22, 21)),
    single(
      "Body",
      fur,
      blob([
        (0, 176), (60, 190), (91, 246), (103, 309), (72, 364), (2, 379), (-70, 365), (-103, 312),
        (-92, 247), (-59, 191),
      ]),
      blob([
        (-8, 176), (46, 192), (82, 240), (93, 298), (64, 358), (-4, 379), (-68, 361), (-92, 306),
        (-82, 242), (-56, 194),
      ]),
    ),
    single(
      "Belly",
      belly,
      blob([
        (0, 222), (42, 238), (59, 286), (42, 331), (-1, 344), (-43, 330), (-59, 285), (-41, 238),
      ]),
      blob([
        (66, 222), (83, 243), (94, 288), (87, 323), (72, 344), (55, 320), (48, 282), (53, 243),
      ]),
    ),
    pair(
      "Leg",
      limbs,
      blob([(60, 339), (96, 341), (110, 376), (96, 412), (62, 422), (37, 402), (37, 364)]),
      blob([
        (-14, 340), (26, 336), (58, 340), (80, 366), (74, 408), (44, 422), (-2, 408), (-26, 376),
      ]),
    ),
    pair("Foot pad", :rose, egg(73, 385, 19, 22, tilt: 20), egg(67, 384, 9, 22, tilt: 6)),
    pair(
      "Arm",
      limbs,
      blob([
        (80, 204), (112, 218), (141, 254), (149, 288), (126, 302), (100, 280), (78, 246), (69, 220),
      ]),
      blob([
        (2, 204), (26, 220), (36, 256), (38, 288), (14, 303), (-12, 286), (-22, 248), (-19, 218),
      ]),
    ),
  ]
}

fn head(fur: Colour = :fur, ears: Colour = :fur) -> List<Part> {
  [
    pair("Ear", ears, egg(79, 84, 26, 27), egg(-26, 82, 19, 27, tilt: -8)),
    pair("Inner ear", :rose, egg(81, 83, 13, 14), egg(-20, 82, 8, 14, tilt: -8)),
    single(
      "Head",
      fur,
      blob([
        (0, 68), (52, 78), (82, 114), (92, 158), (62, 197), (1, 209), (-61, 198), (-92, 160),
        (-83, 115), (-51, 79),
      ]),
      blob([
        (-2, 68), (44, 78), (72, 112), (80, 156), (58, 196), (2, 209), (-52, 195), (-80, 154),
        (-76, 110), (-46, 78),
      ]),
    ),
  ]
}

fn cheeks() -> List<Part> {
  [pair("Cheek", :rose, egg(62, 162, 13, 8), egg(24, 162, 13, 8))]
}

fn face(muzzle: Colour) -> List<Part> {
  [
    Part {
      ..ink(
        "Eye",
        [(27, 131), (34, 139), (46, 140), (55, 132)],
        [(39, 132), (45, 140), (55, 140), (61, 132)],
      ),
      is_mirrored: true,
    },
    single(
      "Muzzle",
      muzzle,
      blob([
        (0, 141), (25, 149), (36, 170), (23, 190), (0, 195), (-24, 190), (-36, 170), (-25, 149),
      ]),
      blob([
        (76, 142), (101, 148), (110, 166), (100, 187), (76, 195), (55, 188), (48, 169), (56, 149),
      ]),
    ),
    ink(
      "Mouth",
      [(-18, 175), (-9, 181), (0, 171), (9, 181), (18, 175)],
      [(78, 174), (86, 180), (96, 179), (103, 174), (106, 167)],
    ),
    single(
      "Nose",
      :ink,
      blob([(0, 148), (11, 150), (13, 156), (0, 169), (-13, 156), (-11, 150)]),
      blob([(102, 146), (112, 148), (116, 155), (108, 167), (97, 158), (95, 151)]),
    ),
  ]
}

// The cap hangs to one side, which shows that a part needn't be mirrored.
fn nightcap() -> List<Part> {
  [
    single(
      "Cap tip",
      :sky,
      blob([(6, 22), (42, 11), (82, 17), (112, 40), (104, 45), (72, 38), (40, 48), (16, 46)]),
      blob([(6, 24), (-12, 11), (-36, 15), (-50, 36), (-44, 45), (-32, 42), (-18, 48), (0, 44)]),
    ),
    single("Pompom", :snow, egg(108, 46, 16, 16), egg(-46, 46, 16, 16)),
    single(
      "Nightcap",
      :sky,
      blob([(-57, 84), (-42, 48), (-10, 22), (22, 16), (42, 42), (58, 84), (0, 88)]),
      blob([(56, 84), (43, 48), (14, 23), (-16, 16), (-38, 42), (-56, 84), (0, 88)]),
    ),
    single("Brim", :snow, brim(), brim()),
  ]
}

fn brim() -> Outline {
  blob([
    (0, 68), (40, 72), (62, 82), (62, 98), (38, 96), (0, 92), (-38, 96), (-62, 98), (-62, 82),
    (-40, 72),
  ])
}

fn drawing_of(parts: [Part]) -> Drawing {
  var drawing = Drawing()
  for part in parts { _ = drawing.add(part) }
  for part in copy drawing.parts {
    carrier = drawing.parts.first_where(other => other.name == carrier_name(part.name))?.id
    drawing.attach(part.id, carrier)
  }

  drawing
}

table carrier_name(name: Str) -> Str? {
  "Tail" or "Belly" or "Leg" or "Arm" or "Head" => "Body"
  "Foot pad"          => "Leg"
  "Ear" or "Cheek" or "Eye patch" or "Eye" or "Muzzle" or "Nightcap" => "Head"
  "Inner ear"         => "Ear"
  "Mouth" or "Nose"   => "Muzzle"
  "Cap tip" or "Brim" => "Nightcap"
  "Pompom"            => "Cap tip"
  else                => none
}

fn single(name: Str, colour: Colour, front: Outline, side: Outline) -> Part {
  Part { id: 0, name, kind: :filled, colour, is_mirrored: false, front, side }
}

fn pair(name: Str, colour: Colour, front: Outline, side: Outline) -> Part {
  Part { ..single(name, colour, front, side), is_mirrored: true }
}

fn ink(name: Str, front: [Knot], side: [Knot]) -> Part {
  Part { ..single(name, :ink, curve(front, :line), curve(side, :line)), kind: :line }
}

fn blob(knots: [Knot]) -> Outline { curve(knots, :filled) }

fn curve(knots: [Knot], kind: Kind) -> Outline {
  tracing.curve_through(knots.map(((x, y)) => Point { x: x * 10, y: y * 10 }), kind)
}

// An oval that's tilted clockwise by some degrees, and a little uneven, as a hand would draw it.
fn egg(x: Int, y: Int, across: Int, down: Int, tilt: Int = 0) -> Outline {
  lean = F64(tilt).to_radians()
  knots = List.filled_by(8, i => {
    turn = tau * F64(i) / 8.0
    unevenness = 10.0 + 0.25 * (3.0 * turn + F64(y)).sin()
    (u, v) = (F64(across) * turn.cos() * unevenness, F64(down) * turn.sin() * unevenness)
    rounded_point(u * lean.cos() - v * lean.sin(), u * lean.sin() + v * lean.cos())
      .plus(Point { x: x * 10, y: y * 10 })
  })

  tracing.curve_through(knots, :filled)
}
