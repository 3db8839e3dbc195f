# Roll the Sleeping Bear

Draw a bear from the front, adjust it from the side, and poke it. From those two flat drawings the page finds a depth for every shape, blends the outlines and decides what covers what, so the bear rolls across its bed through every angle and still looks drawn by hand. The method follows "2.5D Cartoon Models" by Rivers, Igarashi and Durand.

It's a page of HTML and SVG, written in Stet. Stet's pages are experimental, and this one has been tried only in Chromium.

    stet run --watch    # serves it at http://127.0.0.1:8080
    stet test           # needs Node 22.15 or later, and Chromium
    stet prove
    stet release        # writes the site to site/dist

## Using it

- **Poke** the bear and it rolls over, away from your finger, unless it would fall out of bed. Drag it, or the slider, to stop at any angle.
- **Draw on the front sheet** with Shape, Oval or Line. A part that's drawn to one side gets a twin, and the Mirrored switch changes that.
- **Adjust on the side sheet.** Drag a part to set its depth, or select it and draw it again. Until you do, the page guesses its side, and the list says so.
- **Move** drags and resizes, **Bend** pulls an edge, and the arrow keys nudge. A part that's hidden can be selected in the list, and then dragged through whatever covers it.
- **Save** downloads the roll as an animated SVG, or the drawing as a file to open later. The drawing is also kept in the browser. Every change to it can be undone, up to 200 steps back, until the page is reloaded or another tab changes it.

## Its rules

| Rule | What's proved | What's only tested |
|-|-|-|
| At the two drawn angles, every part looks exactly as it was drawn. | At 0°, every shape has exactly the points of its front outline, joined in the same way, by a curve or by straight edges. At 90°, it has those of its side outline, if one was drawn. Moving an outline shifts every point alike, and resizing or bending one leaves it as many points as it had. | That the ink is within 15 units of the pencil line, where resizing and bending put the points, and turning the points into SVG in the right colour. |
| Parts are layered by depth, and ties go by drawing order. | At every angle, no shape is painted over one that's nearer, or over one that's level with it and was drawn later. Shapes that are pinned to the same place always tie. | That the depths are the right ones for the two views, and that the SVG keeps the order. |
| Nothing flickers. | From any of 0°, 90°, 180° and 270° until just before the next, two shapes that swap layers never swap back. A roll never goes past its end. | That two parts swap only twice in a whole turn, that a roll never turns back, and that no outline jumps. |
| Each mirrored part has exactly one twin, and editing either updates both. | At every angle, each part shows once, with one twin if it's mirrored and none if it isn't. At 0°, the twin is its exact mirror image. Giving either a new front outline gives the other its mirror image, and touches no other part. | Dragging a twin, and that each tool makes the change that it should. |

Two more things are proved. A part whose side is still guessed is pinned at least as near as every earlier part whose bounds it overlaps, so a new stroke can't vanish behind what it was drawn on. And a poke always plans a roll of at least a quarter turn, which ends on the bed, face up or face down.

The proofs are about calls that return. They don't rule out a panic, which tests with random strokes and clicks look for. Picking, undo, saving and the views are only tested.

## Strokes

Distances are in a drawing's units. A sheet is 4000 wide, so a pixel is about ten.

- **The ink follows the pencil line.** After a stroke with Shape, Line or Redraw, on either sheet, the outline is everywhere within 15 units of the pencil line, and the pencil line is everywhere within 15 of it. That counts the straight edge that closes a shape. It's measured to the middle of the ink, which is thickened on its shaded side.
- **A stroke longer than 30,000 units may be simplified further,** if it also has too many corners to keep. The page then says so when the pen lifts.
- The pencil line stops at the edge of the sheet, as the ink does.
- Resizing rounds each point to a whole unit. So a part that's shrunk to a speck and enlarged again comes back rougher, though Undo restores it exactly.
- Whatever can be drawn can be saved as a file and opened again. The largest drawing takes 3.4 MB. It's slow, at about a second for a frame of the roll and five for a change with no GPU, and its animation takes 135 MB.
- Drawings that were saved by earlier versions of the page still open, and look as they did.

## Where the brief was silent

- We look down on the bed, so the bear rolls about its spine and is upright, as on the sheets. Its back and far side are the two drawings in a mirror.
- A shape is pinned at the middle of its two outlines. The pin is rounded, and pulled to the centre line if it's close, so that parts which look level tie. Outlines aren't moved by this.
- A whole shape is either over another or under it, and so the two trade places in a single frame.
- Dragging a part up or down on the front sheet takes its side outline along. Nothing that's done on the side sheet changes a front outline.
- A drawing has at most 60 parts, not counting twins.

## The code

site/src/rules/ has no vars or views. A drawing goes through it in this order: `drawing` holds the parts, `depth` pins them and adds the twins, `turning` and `matching` turn each one, `pose` layers them, and `inking` writes the paths. `gesture` says what the pointer does, and `tracing` turns a stroke into an `outline`. Every outline has 64 marks, by which it's lined up with another, and a traced one also keeps the corners between them. The state is in `studio` and `sleeper`, and the markup is in site/src/views/.

The page uses Stet's look, icons, sortable list, undo, menus, dialog, toasts, tooltips, shortcuts and file button. It leaves out zoomable and gestures, since a drag on a sheet has to draw and not pan. It leaves out panes and tabs, since the two sheets have to stay side by side at one scale for their level lines to meet.
