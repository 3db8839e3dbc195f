// What dragging a handle does to a shape's bounds, and to the bounds of those that it carries.
import ./geometry { Bounds, Point, rescale }
import ./picking { Corner }

// The shape in hand can't be resized to less than this, so it can always be found again.
const least_size = 30

// The opposite corner stays put, except that a part on the centre line grows to both sides.
pub data Handle { bounds: Bounds, corner: Corner, grows_both_ways: Bool }

// A shape's bounds, before and after it's resized.
pub data Stretch { from: Bounds, to: Bounds }

// Follows the step, except that growth stops, across or down, at the last stretch that fits.
pub fn Handle.pulled(self, step: Point, fits: fn(Stretch) -> Bool) -> Stretch {
  spare_width = max(@bounds.width() - least_size, 0) / if @grows_both_ways { 2 } else { 1 }
  spare_height = max(@bounds.height() - least_size, 0)
  wider = max(if @corner.is_left { -step.x } else { step.x }, -spare_width)
  taller = max(if @corner.is_top { -step.y } else { step.y }, -spare_height)
  @grown(
    most_of(wider, growth => fits(@grown(growth, 0))),
    most_of(taller, growth => fits(@grown(0, growth))),
  )
}

// What shrinks or stays the same size always fits.
fn most_of(wanted: Int, fits: fn(Int) -> Bool) -> Int {
  if wanted <= 0 or fits(wanted) { return wanted }
  var enough = 0, too_much = wanted
  while too_much - enough > 1 {
    growth = enough + (too_much - enough) / 2
    if fits(growth) { enough = growth } else { too_much = growth }
  }

  enough
}

fn Handle.grown(self, wider: Int, taller: Int) -> Stretch {
  top_left = Point {
    x: if @corner.is_left or @grows_both_ways { @bounds.left - wider } else { @bounds.left },
    y: if @corner.is_top { @bounds.top - taller } else { @bounds.top },
  }

  bottom_right = Point {
    x: if not @corner.is_left or @grows_both_ways { @bounds.right + wider } else { @bounds.right },
    y: if @corner.is_top { @bounds.bottom } else { @bounds.bottom + taller },
  }

  Stretch {
    from: @bounds,
    to: Bounds.around([top_left.nearest_on_sheet(), bottom_right.nearest_on_sheet()]),
  }
}

// Stretches other bounds in the same proportions, about the same fixed point. Those that are
// centred are widened about the centre line instead.
pub fn Stretch.of(self, bounds: Bounds, is_centred: Bool) -> Bounds {
  Bounds {
    left: @across(bounds.left, is_centred),
    top: @down(bounds.top),
    right: @across(bounds.right, is_centred),
    bottom: @down(bounds.bottom),
  }
}

fn Stretch.across(self, x: Int, is_centred: Bool) -> Int {
  if not is_centred {
    return @to.left + rescale(x - @from.left, @from.width(), @to.width())
  }

  if @from.width() == 0 { x } else { rescale(x, @from.width(), @to.width()) }
}

fn Stretch.down(self, y: Int) -> Int {
  @to.top + rescale(y - @from.top, @from.height(), @to.height())
}
