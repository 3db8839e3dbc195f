// The cartoonist's box of paints. A shape is filled with its `paint`, and outlined in its `edge`.
import json { Json }

pub table Colour | label: Str | paint: Literal | edge: Literal {
  fur            | "Fur"      | "#c08250"      | "#38241c"
  cocoa          | "Cocoa"    | "#8d5634"      | "#38241c"
  honey          | "Honey"    | "#f0b64d"      | "#38241c"
  cream          | "Cream"    | "#f8e2b8"      | "#7d4c2c"
  snow           | "Snow"     | "#fdfaf2"      | "#38241c"
  rose           | "Rose"     | "#efa391"      | "#c9735f"
  plum           | "Plum"     | "#9a76ad"      | "#38241c"
  berry          | "Berry"    | "#cf4f48"      | "#38241c"
  moss           | "Moss"     | "#86a862"      | "#38241c"
  sky            | "Sky"      | "#74a5d6"      | "#38241c"
  slate          | "Slate"    | "#6b6670"      | "#38241c"
  ink            | "Ink"      | "#38241c"      | "#38241c"
}

pub Colour is Json
