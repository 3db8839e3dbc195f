// The ids of the brown bear's parts, for the tests that start from a fresh page.
import ./samples

pub const body = 1
pub const belly = 2
pub const foot_pad = 4
pub const arm = 5
pub const eye = 10
pub const nose = 13
pub const nightcap = 16
pub const brim = 17

pub const part_count = 18

// The first part that's added to the bear gets this id.
pub const added = part_count

test "these are the brown bear's parts" {
  bear = samples.brown_bear()
  ids: List<Int> = [body, belly, foot_pad, arm, eye, nose, nightcap, brim]
  expect bear.parts.filter(part => ids.has(part.id)).map(part => (Int(part.id), part.name)) == [
    (body, "Body"), (belly, "Belly"), (foot_pad, "Foot pad"), (arm, "Arm"), (eye, "Eye"),
    (nose, "Nose"), (nightcap, "Nightcap"), (brim, "Brim"),
  ]

  expect bear.parts.size == part_count
}
