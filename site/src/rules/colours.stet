// The cartoonist's box of paints.
import json { Json }

pub table Colour | label: Str | paint: Literal {
  fur            | "Fur"      | "#b9794a"
  cocoa          | "Cocoa"    | "#8d5634"
  honey          | "Honey"    | "#f0b64d"
  cream          | "Cream"    | "#f6deb4"
  snow           | "Snow"     | "#fdfaf2"
  rose           | "Rose"     | "#eb9c8c"
  berry          | "Berry"    | "#cf4f48"
  moss           | "Moss"     | "#86a862"
  sky            | "Sky"      | "#6f9fcf"
  slate          | "Slate"    | "#5c5760"
  ink            | "Ink"      | "#38241c"
}

pub Colour is Json
