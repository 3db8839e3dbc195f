// The message that says why a move fell short.
import widgets/toasts
import ./rules/carrying { Hand, Stop }
import ./rules/drawing { Drawing, Part }
import ./rules/geometry { Point }

// The reasons that the latest message gave.
var explained: List<Text> = []

// The outline in hand doesn't show why it sticks when it's another one that has reached an edge.
pub fn show_any(drawing: Drawing, hand: Hand, step: Point) {
  held = drawing.part(hand.solid.id.part) else return
  reasons = hand.stops(drawing, step).map(stop => reason_for(stop, held))
  if reasons.all(reason => explain.running and @explained.has(reason)) { return }
  explain(reasons)
}

fn reason_for(stop: Stop, held: Part) -> Text {
  match stop {
    :kept_to_line => "{held.title()} only goes up or down, since it carries a mirrored part that can't follow it sideways."
    :at_edge(part) => "{part.title()} has reached the edge of the sheet."
    :side_at_edge(part) if part.id == held.id =>
      "The side outline has reached the edge of its sheet."
    :side_at_edge(part) => "{part.title()} has reached the edge of the side sheet."
  }
}

// A toast with a button goes when its action is stopped, so there's never a second beside it.
action explain(reasons: List<Text>) {
  restart if running

  @explained = reasons
  _ = await toasts.show_with_button(reasons.join(" "), "OK")
}
