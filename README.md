# Roll the Sleeping Bear

This is a web page for drawing a cartoon bear that can roll over. You draw it from the front and adjust it from the side. From those two flat drawings the page finds a depth for every shape, blends the outlines and decides what covers what. So when you poke the bear, it rolls across its bed through every angle, and still looks drawn by hand. The method follows "2.5D Cartoon Models" by Rivers, Igarashi and Durand.

The page is made of HTML and SVG, and is written in Stet. To start it, you need Stet and Node 22.15 or later. Run this command in the project's folder, and then open http://127.0.0.1:8080.

    stet run --watch

## Your first bear

The page opens with a brown bear in bed. Below the bed are two sheets, Front and Side.

1. Choose **New bear**, and then **Blank sheets**. Faint construction lines show where a bear might go.
2. Choose **Oval**. On the front sheet, drag diagonally across the largest faint oval to make the body. Do the same across the one above it to make the head.
3. Drag across the small circle at the head's top right to make an ear. The page draws the other ear for you.
4. Drag out a small oval in the lower middle of the head to make a muzzle. Then click the fourth paint, which is cream.
5. The side sheet shows the page's guess at each part. Choose **Move**, and drag the muzzle to the right on that sheet, until it sticks out from the head.
6. Press **Poke**. The bear rolls over onto its face, and its muzzle goes behind its head.
7. Choose **Save**, and then **Animation, to show a friend**. That downloads rolling-bear.svg, which plays the whole turn when you open it in a browser.

To go on, draw freehand with Shape or Line, pull an edge with Bend, or draw the selected part again with Redraw. Drag the bear, or the slider, to stop it at any angle. The Help button lists the keys.

## What's proved, and what's only tested

Stet's prover shows that these hold for every drawing. Each link leads to the exact terms.

- At the two drawn angles, every part [looks exactly as it was drawn](#turning).
- Parts are [layered by depth](#layers), ties go by drawing order, and nothing flickers.
- Each mirrored part has [exactly one twin](#parts-and-twins), and moving or redrawing either updates both.
- No part ever [carries itself](#attaching), and [a move](#moving) takes just what's carried, as far as it can go.
- [A poke](#the-bed) plans a roll that never turns back, and that ends on the bed.
- [Wobble](#wobble) keeps within its limit, which is checked on every call.
- New bear and Open [replace the drawing](#replacing-a-drawing) only after finding no unsaved work, or after a yes.
- Finding a drawing's depths and turning it to any angle always ends, and never crashes unless memory runs out.

The proofs start from a gesture that's already been read from the pointer, and end at the list of shapes to paint. Everything else is only tested. That includes picking a shape, the outline that a stroke, a bend or a resize makes, and the outlines between the drawn angles. It also includes the keyboard, Undo, what counts as unsaved, the messages, the layout, the SVG and the saved files. Crashes in tracing, editing, wobbling and inking are only looked for, by tests with random strokes, outlines and clicks.

## The exact rules

A rule that begins with *Proved* is proved, and the others are only tested. Distances are in a drawing's units. A sheet is 4000 wide, so a pixel is about ten.

### Parts and twins

A *part* has a front outline and a side one, which the page guesses until you drag or draw it. The list shows which sides are guessed and what each part is attached to, with a thumbnail in its paint, which has a thin dark edge if it's a line. A *shape* is a part or its twin.

- A part that's drawn to one side gets a twin, and the Mirrored switch changes that, for that part alone.
- *Proved:* At every angle, each part shows once, with one twin if it's mirrored and none if it isn't. At 0°, the twin is its exact mirror image. The two are at the same depth, straight across the centre line from each other, and have the same side outline.
- *Proved:* When either twin is dragged or carried on the front sheet, the other goes just as far in the mirror. Giving either a new front outline gives the other its mirror image.
- *Proved:* A stroke that makes a new part is refused only when there are 60, not counting twins. The part goes last in the drawing order, attached to nothing. Adding, deleting or reordering a part leaves the others as they were, and in order, apart from [their attachments](#attaching) to a deleted one.
- *Proved:* Bending, redrawing or painting a part changes no other. Nothing that's done on the side sheet changes a front outline. Stretching or bending an outline keeps its number of points.

### Drawing and picking

- A press is a click, and only selects, until it has gone more than 30 units. A finger gets 8 pixels, if that's farther. After that it's a drag, counted from where it began, even if it comes back.
- With Move or Bend, a drag that begins within 50 units of the selected shape's blue outline takes that shape, whatever covers it. So a hidden part can be selected in the list, and then dragged. Resize handles come first. Any other drag, and every click, picks the shape on top, unless the selected one is there too and is no larger.
- After a stroke with Shape, Line or Redraw, the middle of the ink and the pencil line are everywhere within 15 units of each other. That counts the straight edge that closes a shape. Both stop at the sheet's edge.
- A stroke of over 30,000 units may be simplified further, if it also has too many corners to keep. The page then says so when the pen lifts.
- On a sheet, the arrow keys nudge the selected part, and Enter picks up a pen that does what a mouse does, with any tool. The arrow keys move the pen, Enter presses and lifts it, and Escape puts it away.
- While a menu is open, only its own keys work, and Escape only closes it.

### Turning

- *Proved:* At 0°, every shape has exactly the points of its front outline, joined in the same way, by a curve or by straight edges. At 90°, it has those of its side outline, if one was drawn. Unless they wobble, 180° and 270° show those two outlines in a mirror. At every angle a shape has its part's colour and at least 64 points, and stays a filled shape or a line.
- No outline jumps at those four angles.
- A *ring* is a line whose ends are no farther apart than a quarter of its width or its height, whichever is greater. When a part's front and side are both rings, it turns as it would if drawn with Shape, though it stays unfilled. Any other line is blended end to end.
- A filled shape or a ring that looks nearly alike in two neighbouring views keeps that look between them, though its corners can be a little blunter. That's so even if its stroke crosses itself, wherever the pen began and whichever way it ran.
- A ring's gap or overlap never jumps. If it's at the same place in two neighbouring views, it stays. Otherwise one view's has closed by halfway, with a straight edge, and then the other's opens. In a degree of turn, each end goes at most a 400th of the way round. Where the views look alike, that moves the ink by at most a hundredth of the ring's width or height, plus 3 units.

### Layers

A shape's *pin* is the point that gives it its depth.

- *Proved:* The pin is at the middle of the front and side outlines. It's rounded to a multiple of 50 units, and pulled to the centre line from within 100, so that parts which look level tie. On the side sheet, a drag to the right never sends a shape back, a drag to the left never brings it forward, and one that's straight up or down leaves its depth alone.
- *Proved:* At every angle, a shape's depth is its pin's, turned by the page's own sine and cosine. Of any two shapes, the nearer is painted on top, or the later one if they're level. Shapes whose drawn outlines have the same middles tie at every angle.
- *Proved:* Rounding never hides a part that's clearly nearer. At 0°, a part is on top of another if its middle is over 200 units farther right on the side sheet, and both sides were drawn. At 90°, a shape is on top if its middle is over 200 farther left on the front sheet.
- *Proved:* From any angle, two shapes that swap layers don't swap back in less than half a turn. In a whole turn they swap at most twice.
- *Proved:* A guessed side is level with its front. It's pinned at least as near as every earlier shape whose bounds it overlaps, so at 0° a new stroke can't vanish behind what it was drawn on.
- A guessed side is placed at its pin, and is narrowed if it would cross the sheet's edge. The page's sine is within 0.2% of the true one.

### Attaching

A part *carries* those that are attached to it, and all that they carry. Both sheets mark what the selected part carries with green dots. In the sample bears, the body carries everything.

- Attached to offers Nothing, and every other part that the selected one doesn't carry.
- *Proved:* No part ever carries itself, or is attached to a part or a twin that isn't there. An attachment is refused only if it would break that, and it changes nothing else in the drawing.
- *Proved:* A shape that's attached to a mirrored part follows the twin whose middle is nearer on the front sheet, or the one that was drawn in a tie. Its own twin, if any, follows the other.
- *Proved:* When a part is deleted, those that were attached to it pass to whatever it was attached to. The nearer twin is picked again then, and when either part's Mirrored switch changes. No other change to a shape alters an attachment.

### Moving

Move alone makes a move or a resize carry nothing. It's off when the page loads.

- *Proved:* A move takes every point of every carried shape exactly as far as the shape that it follows, and changes no part that isn't in hand or carried.
- *Proved:* On the front sheet, a drawn side rises or falls exactly as far as its front, and a guessed one stays guessed. On the side sheet, a guessed side goes from where it was shown, and becomes drawn.
- *Proved:* A move goes as far as the pointer, across and down, unless one of its outlines touches its sheet's edge first. They all then stop in that direction. The one exception is that a mirrored part can't follow a single one sideways, so a move on the front sheet that carries such a part goes only up or down.
- The page says when it's the side outline that stops a move, and names a carried part that stops it sooner than the part in hand would have. It explains a move that goes only up or down if the pull is clearly sideways, which is straight across, or more than 50 units plus a quarter of the way up or down. There's one such message at a time, and a new reason replaces it.

### Resizing

- *Proved:* A resize changes only that sheet's outlines, of the part in hand and those that it carries. A side that's stretched becomes drawn.
- What's carried is stretched in the same proportions, about the same fixed point, to within 2 units. On the front sheet, a carried mirrored part on a single one is widened about the centre line, with all that it carries. A flat line has no proportions across its width, so what it carries just keeps its distance from it.
- Growth stops, across or down, before any outline would cross an edge. The part in hand can't be shrunk below 30 units, but a carried one can.

### The bed

We look down on the bed, so the bear rolls about its spine and is upright, as on the sheets. A poke pushes it away from your finger.

- *Proved:* A poke plans a roll of at least a quarter turn, which ends on the bed, face up or face down. It goes the way that it's pushed, unless there's no room for a quarter turn. It starts where the bear is, never turns back, and never goes past its end.
- The bed plays that roll without a leap, and a bear that's caught is dragged on from where it is.
- In a window that's 320 pixels wide or more, every outline stays inside the bed, at a scale that doesn't vary with the angle. A drawing that swings wide travels less far, and is shown smaller if that isn't enough. The sample bears are at full size.
- Between the drawn angles, a part can swing wider than the sheet. The turnaround and the depth map shrink to fit it.

### Wobble

The Wobble switch makes outlines waver as they do in a flipbook. It's off when the page loads, isn't saved with the drawing, and isn't a step of Undo.

- *Proved:* An outline strays at most 40 units, and at most a tenth of its width or its height at that angle, whichever is greater. That's so for its points and all along the edges or curves between them. The limit is checked on every call, and a wobble that would break it is weakened until it doesn't. The shapes keep their order and colours.
- *Proved:* Nothing wobbles at exactly 0° or 90°, or while the switch is off.
- A wobble is a few slow bumps, which depend only on the drawing and the angle, so a bear at rest holds still. It dies away over the last 4.5° on either side of a drawn angle. A small shape has fewer bumps, and a speck under 32 units has none.
- The bed, the turnaround and a saved animation show the same wobble, and paint and shading go with it. The sheets and the thumbnails never wobble.
- A drawing that only just fits the bed or the turnaround gets a little more room while the switch is on. That shrinks the sample bears only in a window under 330 pixels wide and over about 1190 tall, and by at most 2.5%.

### Undo

- Every change to the drawing can be undone, up to 200 steps back. Each is one step, even a long drag, and so is each visit to the name field.
- A held arrow key is one step, on a sheet or in Attached to, and each fresh press is a new one. So are the repeats that follow any other change, Undo or Redo, or that go on to another shape or sheet.

### Saving

- The browser keeps a copy of the drawing. If that fails, the page says so, and the browser asks before the tab is closed. A tab that has missed another's work doesn't write over it. At its next change it catches up instead, and says so.
- Whatever can be drawn can be saved as a file and opened again. Drawings from earlier versions of the page open too, and all that was drawn in them looks the same.
- A drawing that's opened or reloaded is checked. It's refused unless its parts have different ids, its points are on the sheet, its outlines are well formed, and its attachments keep [their rule](#attaching). The proofs cover every drawing that passes.
- A saved animation has 40 frames that are 9° apart, and shows 16 a second, in a loop. Each paints just what the bed does at that angle.

### Replacing a drawing

A drawing is *unsaved* unless it's blank, an unchanged sample, or the same as the drawing file that this tab last saved or opened since it loaded. An animation doesn't count, and nor does the browser's copy.

- *Proved:* The step that New bear and Open share for replacing the drawing is taken only after the page has found no unsaved work, or has asked and been told to replace it.
- Only Replace says yes, and it's a step of Undo. Cancel and Escape change nothing, and no shortcut works while the question is open. A bad file is refused without asking.
- If another tab changes the drawing while the question is open, Replace leaves that work alone and says so.

## Limits

- Stet's pages are experimental, and this one has been tried only in Chromium.
- A guessed side is worked out afresh from the parts before it. So it can shift when one of those is changed, deleted or reordered, even with Move alone on, and that can change what covers what. Where a rule says that an edit leaves a part alone, it means what was drawn for that part. Dragging or drawing a side settles it.
- Resizing on one sheet leaves the height on the other alone, so a part with a drawn side can shrink and grow as it rolls.
- Resizing rounds each point to a whole unit. So a part that's shrunk to a speck and enlarged again comes back rougher, though Undo restores it exactly.
- A shape, or one loop of it, can thin or go flat between two views that look unlike, such as a fish with a small crossed tail and its mirror image. So can one whose two strokes take different routes round the same figure, such as a bow tie that's crossed on one sheet and only pinched on the other. So can a ring whose other view isn't a ring, even if that's a guessed side.
- A whole shape is either over another or under it, so the two trade places in a single frame. Since pins are rounded, one that's only a little in front can be painted under a later one.
- The page opens at 0°, so Wobble shows nothing on the bed until the bear is turned.
- Undo ends when the page is reloaded or another tab changes the drawing, and the message that it brings the last bear back goes then too. A replaced bear that isn't in a file is then lost.
- In Attached to, a held arrow whose first press chose nothing, as when Shift was down, joins the step of the choice just before it.
- A browser that's killed can lose its last minute of changes, so saving a file is the safe way.
- In high-contrast mode, the paints lose their colours and can't be told apart.
- The keyboard's pen goes only across or down, so its curves come from Oval and Bend.
- The largest drawing takes 3.4 MB, and its animation 135 MB. With no GPU, it takes about a second for a frame of the roll, and five for a change.

## The code

These commands check the page and build it. The tests also need Chromium.

    stet test       # runs the tests, in about five minutes
    stet prove      # proves the claims
    stet release    # writes the site to site/dist

**The rules** are in site/src/rules/, which has no vars or views.

| Job | Files |
|-|-|
| Holding a drawing | `drawing` holds the parts, which are made of `outline`, `geometry` and `colours`. `ancestry` shows that attachments make no loop, and `samples` has the two bears. |
| Changing it | `gesture` says what the pointer does on one of the `sheets`, and `picking` finds what's under it. `tracing` turns a stroke into an outline, by walking its `route`. `carrying` moves or resizes a part with all that it carries, and `resizing` works out the stretch. |
| Turning it | `depth` pins the parts and adds the twins. `turning` takes each shape to an `angle`, once `matching` or `rings` has lined up its two outlines by their 64 marks. `pose` layers the shapes, and `wobble` makes them waver within the limit that `straying` defines. |
| Showing it | `inking` writes the paths, and `flipbook` the animation. `roll` plans a poke, and `room` says how much of the bed the bear needs. |

**The state** is in site/src/.

| Job | Files |
|-|-|
| The drawing | `studio` gives it to the views, and makes each change. `browser_copy` keeps it, `history` has Undo and says where a step begins, and `replacing` knows what's unsaved. |
| The cartoonist | `choices` has the tool, the paint and the selection, and `pointer` the gesture that's under way. `gesturing` acts on presses, drags and nudges, and `stop_notice` says why a move stopped. `pen` is the keyboard's pointer, and `commands` has the shortcuts. |
| The bed | `sleeper` has the bear's position, its roll and the Wobble switch. |

**The markup** is in site/src/app.stet and site/src/views/. It uses Stet's look, icons, sortable list, undo, menus, dialog, toasts, tooltips, shortcuts and file button. It leaves out zoomable and gestures, since a drag on a sheet has to draw and not pan. It leaves out panes and tabs, since the two sheets have to stay side by side at one scale for their level lines to meet. The question about unsaved work is an AlertDialog, since in tests `dialog.confirm` declines without showing itself when a file comes before any click or key. Attached to is a plain select and not a combobox, since it has at most 60 plain names, and typing already finds one.

**The tests** are in the .tests files beside the code. They share `hands`, which drives the page, `fixtures`, which makes drawings, and `brown`, which names the brown bear's parts. `ruler` and `easel` read SVG as a browser would. Like the spec functions and the slow models, they have to stay apart from the code that they check, or one slip would change both. `example` follows the steps at the top of this file.
