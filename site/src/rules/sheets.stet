// The two sheets, and which of a shape's outlines each one shows and changes.
import ./angle { Angle }
import ./depth { Solid }
import ./drawing { Change }
import ./outline { Outline }

pub table Sheet | label: Str | turned: Angle {
  front         | "Front"    | angle.front
  side          | "Side"     | angle.side
}

pub fn Sheet.outline(self, solid: Solid) -> Outline {
  match self {
    :front => solid.front
    :side => solid.side
  }
}

pub fn Sheet.draw(self, outline: Outline) -> Change {
  match self {
    :front => :draw_front(outline)
    :side => :draw_side(outline)
  }
}
