# Roll the Sleeping Bear

Draw a bear from the front, adjust it from the side, and poke it. From those two flat drawings the page finds a depth for every shape, blends the outlines and decides what covers what, so the bear rolls across its bed through every angle and still looks drawn by hand. The method follows "2.5D Cartoon Models" by Rivers, Igarashi and Durand.

It's a page of HTML and SVG, written in Stet. Stet's pages are experimental, and this one has been tried only in Chromium.

    stet run --watch    # serves it at http://127.0.0.1:8080
    stet test           # needs Node 22.15 or later, and Chromium
    stet prove
    stet release        # writes the site to site/dist

## Using it

- **Poke** the bear and it rolls over, away from your finger, unless it would fall out of bed. Drag it, or the slider, to stop at any angle.
- **Wobble,** the switch beside Poke, makes the outlines waver as they do in a flipbook. See [Wobble](#wobble).
- **Draw on the front sheet** with Shape, Oval or Line. A part that's drawn to one side gets a twin, and the Mirrored switch changes that.
- **Adjust on the side sheet.** Drag a part to set its depth, or select it and draw it again. Until you do, the page guesses its side, and the list says so.
- **Move** drags and resizes, **Bend** pulls an edge, and the arrow keys nudge. With either tool, on either sheet, a drag that begins within 50 units of the selected shape's blue outline takes that shape, whatever covers it. So a hidden part can be selected in the list, and then dragged. Resize handles come first. Any other drag, and every click, picks the shape on top, unless the selected one is there too and is no larger.
- **A held arrow key** is one step of Undo, as a drag is, on a sheet or in Attached to. Each fresh press is a new step. So are the repeats that follow any other change, Undo or Redo, or that go on to another shape or sheet.
- **Attach** a part with its Attached to choice, and it goes along when that part is moved or resized, unless Move alone is on. Both sheets mark what the selected part carries with green dots. See [Attaching](#attaching).
- **The list** says what each part is attached to, and has a thumbnail of it in its paint. A line's has a thin dark edge, so that a pale one shows.
- **With only a keyboard,** Enter on a sheet picks up a pen that does what a mouse does, with any tool. The arrow keys move it, Enter presses and lifts it, and Escape puts it away. It only goes across or down, so curves come from Oval and Bend.
- **Save** downloads the roll as an animated SVG, or the drawing as a file to open later. The drawing is also kept in the browser. If that fails, the page says so, and the browser asks before the tab is closed. A browser that's killed can lose its last minute of changes, so saving a file is the safe way. Every change to the drawing can be undone, up to 200 steps back, until the page is reloaded or another tab changes it. A tab that has missed another's work doesn't save over it. At its next change it catches up instead, and says so.
- **New bear and Open** ask before they replace unsaved work. See [Replacing a drawing](#replacing-a-drawing).

## Its rules

Distances are in a drawing's units, and a sheet is 4000 wide. A *shape* is a part or its twin, and its *pin* is the point that gives it its depth.

**A guessed side can change when another part does.** Where a rule says that an edit leaves a part alone, that's proved of what was drawn for it. A side that's still guessed is worked out afresh from the parts before it, so it can shift when one of those is changed, deleted or reordered, even with Move alone on. That can change what covers what, from the front too. Dragging or drawing a side settles it.

**At the two drawn angles, every part looks exactly as it was drawn.**
- Proved: At 0°, every shape has exactly the points of its front outline, joined in the same way, by a curve or by straight edges. At 90°, it has those of its side outline, if one was drawn. That's so with Wobble on too. With Wobble off, 180° and 270° show those two outlines in a mirror. At every angle it has its part's colour, and stays a filled shape or a line.
- Only tested: That the ink is within 15 units of the pencil line, what a guessed side looks like, where the points go [between those four angles](#between-the-views), including that rings and crossed shapes keep their form, and turning a shape into SVG.

**Parts are layered by depth, and ties go by drawing order.**
- Proved: A shape's pin is at the middle of its front and side outlines, [rounded](#where-the-brief-was-silent). So on the side sheet, a drag to the right never sends it back, a drag to the left never brings it forward, and one that's straight up or down leaves its depth alone.
- Proved: At every angle, a shape's depth is its pin's, turned by the page's own sine and cosine. Of any two shapes, the nearer is painted on top, or the later one if they're level. Shapes whose drawn outlines have the same middles tie at every angle.
- Proved: Rounding never hides a part that's clearly nearer. At 0°, a part is on top of another if its middle is over 200 units farther right on the side sheet, and both sides were drawn. At 90°, a shape is on top if its middle is over 200 farther left on the front sheet.
- Proved: A shape whose side is still guessed is pinned at least as near to the front as every earlier shape whose bounds it overlaps, so at 0° a new stroke can't vanish behind what it was drawn on.
- Only tested: How much nearer a guessed side is pinned, that the page's sine is within 0.2% of the true one, and that the SVG keeps the order.

**Nothing flickers.**
- Proved: From any angle, two shapes that swap layers don't swap back in less than half a turn. In a whole turn they swap at most twice. A roll starts where the bear is, never turns back, and never goes past its end.
- Only tested: That no outline jumps at 0°, 90°, 180° or 270°, that a ring's gap never does, that a roll never leaps, that the bed plays the roll that was planned, and that a bear which is caught is dragged on from where it is.

**Each mirrored part has exactly one twin, and editing either updates both.**
- Proved: At every angle, each part shows once, with one twin if it's mirrored and none if it isn't. At 0°, the twin is its exact mirror image. The two are pinned at the same depth, straight across the centre line from each other, and have the same side outline.
- Proved: When either twin is dragged or carried on the front sheet, the other goes just as far in the mirror. Giving either a new front outline gives the other its mirror image.
- Proved: Bending or redrawing a shape changes no other part, and moving or resizing it changes only those that it carries. Nothing that's done on the side sheet changes a front outline.
- Only tested: Which shape a press takes hold of, telling a click or a tap from a drag, the arrow keys, and the outline that resizing, bending or redrawing makes. It's proved only that stretching or bending an outline keeps its number of points.

**Moving a part on the front sheet never changes how high its side is against its front.**
- Proved: Such a move, of either twin, raises or lowers both outlines by exactly the same amount, and those of every part that it carries. It stops going up or down when any of them touches its sheet's edge. A part that carries nothing still goes sideways as far as the front sheet allows. A guessed side is always level with its front.
- Only tested: That the arrow keys and the keyboard's pen make that move, and that the page says when it's the side outline that stops it, in one message at a time.

**Unless Move alone is on, a move takes every carried shape exactly as far as the shape that it follows, and changes no part that isn't in hand or carried.**
- Proved: That's so of a drag on either sheet, for every point of every carried shape and twin. On the front sheet a guessed side stays guessed, and on the side sheet it goes from where it was shown and becomes drawn. With Move alone, only the part in hand changes. No move or resize changes an attachment.
- Proved: A move goes as far as the pointer, across and down, unless one of its outlines touches an edge first. The one exception is a move on the front sheet that carries a mirrored part on a single one, which goes only up or down.
- Proved: A resize changes only that sheet's outlines, of the part in hand and those that it carries.
- Only tested: A resize's proportions and where its growth stops, the messages, the marks on the sheets, and that the arrow keys and the switch are wired to these rules.

**No part ever carries itself, or is attached to a part that's gone.**
- Proved: That holds of every drawing, whatever is done to it, and no part follows a twin that isn't there. An attachment is refused only if it would break that, and it changes nothing else in the drawing.
- Proved: Attaching picks the twin whose middle is nearer, or the drawn one in a tie. When a part is deleted, those attached to it pass to whatever it was attached to. Changing a part's Mirrored switch picks the nearer twin again, for it and for those attached to it. No other change to a shape alters an attachment.
- Only tested: That the choice and the list show this, and how the samples are attached.

**A wobbling outline strays at most 40 units, and at most a tenth of its width or its height, whichever is greater.**
- Proved: That's so at every angle, for every point of every shape, and all along the edges or curves between them. The shapes are the same ones, in the same order and colours. The limit is checked on every call, and a wobble that would break it is weakened until it doesn't.
- Only tested: That there's a wobble at all, that it's a few gentle bumps which differ in each frame, and that the bed, the turnaround and the animation show the same one and the sheets none.

**With Wobble off, every picture and saved file is as it was before there was a switch.**
- Proved: The shapes are then exactly the unwobbled ones, at every angle.
- Only tested: The bed's and the turnaround's scale, and the saved files.

**New bear and Open never replace unsaved work without your say.**
- Proved: The step that they share for replacing the drawing is taken only after the page has found no unsaved work, or has asked and been told to replace it.
- Only tested: What counts as unsaved, that only Replace says yes, that no key changes the drawing while the question is open, and what happens if another tab changes it meanwhile.

**While a menu is open, no shortcut changes the drawing.**
- Only tested: That the page's shortcuts and a sheet's keys then do nothing, that the menu's own keys still work, and that Escape only closes it.

**In a window that's 320 pixels wide or more, every outline stays inside the bed.** A drawing that swings wide travels less far, and is shown smaller if that isn't enough. Its scale doesn't vary with the angle, and the sample bears are at full size, with one small exception for [Wobble](#wobble).
- Only tested: The room that a drawing needs, with random outlines, and the bed's layout, with far-flung parts in five sizes of window. Both are tried with Wobble off and on.

These are proved too:
- Every drawing can be pinned and posed at every angle. That always ends, and never panics unless memory runs out, and every shape has at least 64 points.
- A stroke that makes a new part is refused only when there are 60. The part goes last in the drawing order, attached to nothing, and leaves the others as they were. Deleting or reordering a part leaves the others as they were, and in order, except that those attached to a deleted part are attached afresh.
- A poke always plans a roll of at least a quarter turn, which ends on the bed, face up or face down. It goes the way that it's pushed, unless there's no room for a quarter turn.

**Checked at run time.** A drawing that's opened or reloaded is refused unless its parts have different ids, its points are on the sheet, its marks are in order, and its attachments make no loop and name no missing part or twin. The proofs cover every drawing that passes.

**Where the proofs stop.** They start from a gesture that's already been read from the pointer, and end at the list of shapes to paint. Only pinning and posing are proved never to crash. A crash in tracing a stroke, editing, wobbling or inking is only looked for, by tests with random strokes, outlines and clicks. Picking, undo, saving, the keyboard's pen and the views are only tested.

**The saved animation** has its own markup, and is only tested. The tests read the file as a browser would. They check that it shows 40 frames 9° apart, at 16 a second and in a loop, that each has every shape in its layer and colours, and that it paints just what the bed, the sheets and the turnaround do.

## Attaching

A part *carries* those that are attached to it, and all that they carry. No part ever carries itself, or is attached to one that's gone.

- **Attached to** offers Nothing, and every other part that the selected one doesn't carry. The choice changes no outline, guess or layer. A new part is attached to nothing, and so is every part of a drawing that was saved before there were attachments. In the sample bears, the body carries everything.
- **Deleting** a part leaves those that were attached to it where they are, attached to whatever it was attached to.
- **Twins.** A shape that's attached to a mirrored part follows the twin whose middle is nearer on the front sheet, or the one that was drawn in a tie. Its own twin, if any, follows the other. That's settled on attaching, which includes being handed on by a deletion, and again only when either part's Mirrored switch changes.
- **A move** takes every carried shape exactly as far as the shape that it follows, and changes no other part. On the front sheet, drawn sides rise or fall with their fronts, and guessed ones stay guessed. On the side sheet no front changes, and a guessed side goes from where it was shown and becomes drawn. When any of the outlines touches its sheet's edge, they all stop in that direction. The page names a carried part that stops them sooner than the part in hand would have.
- **A mirrored part on a single one** can't follow it sideways, so a move on the front sheet that carries such a part goes only up or down. The page says why if the pull is clearly sideways, which is straight across, or more than 50 units plus a quarter of the way that it has gone up or down.
- **Resizing** stretches what's carried on that sheet in the same proportions, about the same fixed point, to within 2 units. Sides that are stretched become drawn. On the front sheet, a carried mirrored part on a single one is widened about the centre line, with all that it carries. Growth stops, across or down, before any carried outline would cross an edge. A flat line has no proportions across its width, so what it carries just keeps its distance from it. The part in hand can't be shrunk below 30 units, but a carried one can, since it keeps its proportion.
- **Move alone** makes moving and resizing carry nothing, and keeps the attachments. It's off when the page loads. Bend, Redraw, paint, Mirrored and the drawing order always affect only the one part.
- Each attachment, move, resize or deletion is one step of Undo. There's one message at a time about why a move stopped, and a new reason replaces it.

## Replacing a drawing

- A drawing is *unsaved* unless it's blank, an unchanged sample, or the same as the drawing file that this tab last saved or opened since it loaded. An animation doesn't count, and nor does the copy that the browser keeps.
- New bear and Open ask before they replace one. Replace is a step of Undo. Cancel and Escape change nothing, and no shortcut works while the question is open. A bad file is refused without asking.
- If another tab changes the drawing while the question is open, Replace leaves that work alone and says so.
- The message that Undo brings the last bear back goes as soon as another tab's change ends Undo.

## Wobble

- While it's on, filled shapes and lines waver about their true outlines on the bed, in the turnaround and in a saved animation, with a few slow bumps that change as the bear turns. Paint and shading go with the outline. The sheets and the thumbnails never wobble, and colours, layers and timing don't change.
- **Nothing wobbles at exactly 0° or 90°.** The ticket asked for a wobble in each frame, but the brief says that at the two drawn angles every part looks exactly as it was drawn, and that comes first. So the switch shows nothing until the bear is turned. The wobble dies away over the last 4.5° on either side, so that no outline jumps. The back and the far side weren't drawn, so they do wobble.
- An outline strays at most 40 units, and at most a tenth of its width or its height at that angle, whichever is greater. A small shape has fewer bumps, and a speck under 32 units has none.
- The wobble depends only on the drawing and the angle, so a bear at rest holds still.
- A drawing that only just fits the bed or the turnaround is given a little more room while the switch is on, so that no bump is cut off. The sample bears keep their size, except in a window under 330 pixels wide and over about 1190 tall. There their arms already touch the bed's sides, so they're shown up to 2.5% smaller.
- The switch is off when the page loads. It isn't saved with the drawing, and isn't a step of Undo. While it's off, every picture and file is as it would be without it.

## Between the views

- **A ring** is a line whose ends are no farther apart than a quarter of its width or its height, whichever is greater. When a part's front and side are both rings, it turns as it would if drawn with Shape, wherever the pen began and whichever way it ran. It stays an unfilled line. Any other line is blended end to end, and so is a ring whose other view isn't one, even if that's a guessed side.
- **A ring's gap or overlap never jumps.** If it's at the same place in two neighbouring views, it stays. Otherwise one view's has closed by halfway, with the straight edge that Shape would draw, and then the other's opens. In a degree of turn, each end goes at most a 400th of the way round. Where the two views look alike, that moves the ink by at most a hundredth of the ring's width or height, plus 3 units for rounding.
- **A filled shape or a ring that looks nearly alike in two neighbouring views keeps that look between them,** even if its stroke crosses itself, wherever the pen began and whichever way it ran. Its corners can be a little blunter on the way.
- **That isn't promised if the two strokes take different routes round the same figure,** such as a bow tie that's crossed on one sheet and only pinched on the other, or a circle that the pen went round twice on just one. Nor is it for views that look unlike, such as a fish with a small crossed tail and its mirror image. Such a shape, or one loop of it, can thin or go flat between the views.

## Strokes

Distances are in a drawing's units. A sheet is 4000 wide, so a pixel is about ten.

- **A press is a click, and only selects, until it has gone more than 30 units.** A finger gets 8 pixels, if that's farther. After that it's a drag, counted from where it began, even if it comes back. That's so with any tool, on either sheet.
- **The ink follows the pencil line.** After a stroke with Shape, Line or Redraw, on either sheet, the outline is everywhere within 15 units of the pencil line, and the pencil line is everywhere within 15 of it. That counts the straight edge that closes a shape. It's measured to the middle of the ink, which is thickened on its shaded side.
- **A stroke longer than 30,000 units may be simplified further,** if it also has too many corners to keep. The page then says so when the pen lifts.
- The pencil line stops at the edge of the sheet, as the ink does.
- Resizing doesn't keep the original stroke, and rounds each point to a whole unit. So a part that's shrunk to a speck and enlarged again comes back rougher, though Undo restores it exactly.
- Whatever can be drawn can be saved as a file and opened again. The largest drawing takes 3.4 MB. It's slow, at about a second for a frame of the roll and five for a change with no GPU, and its animation takes 135 MB.
- Drawings that were saved by earlier versions of the page still open, and all that was drawn in them looks as it did.

## Where the brief was silent

- We look down on the bed, so the bear rolls about its spine and is upright, as on the sheets. Its back and far side are the two drawings in a mirror.
- A shape is pinned at the middle of its two outlines. The pin is rounded to a multiple of 50 units, and pulled to the centre line from within 100, so that parts which look level tie. One that's up to 200 units in front can therefore be painted under a later one. Outlines aren't moved by this. A guessed side is placed at its pin, and is narrowed if the sheet has no room for it there.
- Between the drawn angles, a part can swing wider than the sheet. The turnaround and the depth map shrink to fit it.
- A whole shape is either over another or under it, and so the two trade places in a single frame.
- Nothing that's done on the side sheet changes a front outline.
- A drawing has at most 60 parts, not counting twins.

## The code

site/src/rules/ has no vars or views. A drawing goes through it in this order: `drawing` holds the parts, `depth` pins them and adds the twins, `turning`, `matching` and `rings` turn each one, `pose` layers them, `wobble` makes them waver within the limit that `straying` defines, and `inking` writes the paths. `room` says how much of the bed they need. `gesture` says what the pointer does, and `tracing` turns a stroke into an `outline`. `carrying` moves or resizes a part with all that it carries, `resizing` works out the stretch, and `ancestry` shows that attachments make no loop. Every outline has 64 marks, by which it's lined up with another, and a traced one also keeps the corners between them. The state is in `studio`, `sleeper` and `pen`, and the markup is in site/src/views/.

The page uses Stet's look, icons, sortable list, undo, menus, dialog, toasts, tooltips, shortcuts and file button. It leaves out zoomable and gestures, since a drag on a sheet has to draw and not pan. It leaves out panes and tabs, since the two sheets have to stay side by side at one scale for their level lines to meet. The question about unsaved work is an AlertDialog and not `dialog.confirm`, which in tests declined without showing itself when a file came before any click or key. Attached to is a plain select and not a combobox, since it has at most 60 plain names, and typing already finds one.
