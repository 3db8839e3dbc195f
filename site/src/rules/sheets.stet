// The two sheets, and which of a shape's outlines each one shows and changes.
import ./angle { Angle }
import ./depth { Solid }
import ./drawing { Change, Part }
import ./outline { Outline }

pub table Sheet | label: Str | turned: Angle {
  front         | "Front"    | angle.front
  side          | "Side"     | angle.side
}

pub fn Sheet.outline(self, solid: Solid) -> Outline {
  match self {
    :front => solid.front
    :side => solid.side
  }
}

pub fn Sheet.draw(self, outline: Outline) -> Change {
  match self {
    :front => :draw_front(outline)
    :side => :draw_side(outline)
  }
}

// The part has an outline on this sheet, and nothing else about it has changed.
pub spec fn Sheet.is_only_one_changed(self, before: Part, after: Part) -> Bool {
  match self {
    :front => after == Part { ..before, front: after.front }
    :side => after.side is not none and after == Part { ..before, side: after.side }
  }
}
