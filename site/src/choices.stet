// The tool, the paint and the shape that the cartoonist has chosen. None of them is kept or undone.
import ./pointer
import ./rules/colours { Colour }
import ./rules/drawing { ShapeId }
import ./rules/gesture { Tool }

pub var tool = Tool.move
pub var colour = Colour.fur
pub var moves_alone = false
pub var selected: ShapeId? = none

pub fn choose_tool(chosen: Tool) {
  pointer.cancel()
  @tool = chosen
}

pub fn choose_colour(chosen: Colour) { @colour = chosen }

pub fn set_moves_alone(is_on: Bool) {
  pointer.cancel()
  @moves_alone = is_on
}

pub fn select(shape: ShapeId?) {
  pointer.cancel()
  @selected = shape
}
