# Reviews

## 2027-01-09, at b1e5a08

**No bug found.** There are four gaps below for the owner to decide.

I read the rules, the state and the views, and drove the released page in Chromium. I tried:
- About 1,100 random edits in three sizes of window. After each I checked the drawn outlines, the twins, the layers at a random angle, the wobble's limit at its points and the bed's edges against sums of my own. I also checked some by Undo and Redo, and at the end I saved, reopened and reloaded each drawing.
- Keys behind Help, in the name field, in Attached to and while a row is lifted. The keyboard's pen, touch, a double poke, and a window 320 pixels wide.
- Files that are cut short, off the sheet, or have loops or repeated ids, and the same file twice. Two tabs, full storage, and a damaged kept drawing.
- The saved animation, whose frames played in order for six loops, and 60 chained, mirrored parts with the most points allowed.

### For the owner to decide

Worst first. Parts are ovals, given by the corners of their bounds.

1. **Moving one part can move another whose side is still guessed, and hide a third.** Should a guess stay put when its part isn't in hand or carried? The rule says that a move "changes no part that isn't in hand or carried". That holds of what was drawn, but not of what's shown. I don't count it as a bug, since README.md also promises that a guess stays in front of the earlier shapes that it overlaps.
   - Draw a belly, with its front from (-500, 2300) to (500, 3300) and its side from (600, 2300) to (1000, 3300). Then draw a head from (-800, 800) to (800, 2200), and leave its side guessed. Then draw a nose, with its front from (-100, 1500) to (100, 1700) and its side from (600, 1500) to (800, 1700). Attach nothing. Select the belly, and press Shift+Up once on the front sheet. The head jumps 800 forward on the side sheet, and the nose vanishes from the front sheet and the bed, with no message.
   - Draw a head from (-900, 600) to (900, 2200), and then an eye from (300, 1100) to (500, 1300), with its side guessed. Turn on Move alone, and drag the head 600 to the right on the side sheet. The eye goes 600 too.
2. **A replaced bear can be lost for good by a small change in another tab.** Should replacing unsaved work ask first? With your own bear open in two tabs, choose New bear and Panda in the first, and recolour the nose in the second. In the first, Undo is now disabled, while the message still says "Undo brings your last bear back." README.md names this limit of Undo, and that a reload does the same.
3. **Resizing on the front sheet puts a drawn side out of level.** Should the side's height follow, as it does in a move? Give a head the bounds (-800, 800) to (800, 2200) on both sheets, and drag its bottom right handle 1000 down on the front. Its front ends at 3200 and its side still at 2200, so it shrinks and grows as it rolls. The ticket for attaching asked for this.
4. **Wobble does nothing at 0° or 90°, and the page opens at 0°.** Is that wanted? Load the page and turn Wobble on, and the bear on the bed doesn't change. The ticket asks for a wobble in each frame, but SPEC.md says that these two angles look exactly as drawn. Help, the tooltip and README.md all say so.

## 2027-01-09, again, at 567d278

**Two bugs found,** both in the outlines between the drawn angles, which README.md calls only tested. There are also three more gaps for the owner.

I drove the released page in Chromium, and looked where the review above didn't. I tried:
- Rings, bow ties and a crescent at each of the animation's 40 angles, with the strokes begun in different places.
- Shortcuts after the focused button has gone or been disabled. Names with emoji, markup, right-to-left text and an input method. Dragging the list's rows by mouse, and scrolling it by touch.
- Files with a byte order mark or indentation, blocked storage, full storage while another tab saves, and Back after another tab's change.
- Drawings that were kept and saved by builds of 844c98b and 387128a. They look the same now, and with Wobble off their animations are the same byte for byte.
- Speed and memory with 12 furry parts, 210 nudges and a stroke of 3,000 points. Resizing carriers to the least and the most.
- Dark mode, high contrast, short windows, and taps that slip.

### Bugs

Worst first. Wobble is off.

1. **A ring that's drawn with Line can collapse to a straight line as it turns, depending on where the pen began.**
   - Input: Choose New bear, Blank sheets and Line. On the front sheet, draw a circle of radius 500 about (0, 2000), clockwise from its top. On the side sheet, draw the same circle, clockwise from its bottom.
   - Right answer: That circle at every angle. SPEC.md says that the page blends the two outlines, and they look the same. It does stay round if the same strokes are drawn with Shape.
   - What happened: At 45°, 135°, 225° and 315° it's a dash, 998 wide and 4 high. I saw that on the bed and in the turnaround, and in the saved animation's frame for 45°.
   - One stroke is enough, with the side left guessed. Give the brown bear spectacles: with Line, draw a circle of radius 260 about (420, 1340), clockwise from its rightmost point. Each lens is 519 wide at 0° and 258 at 90°. At 54° the far one is 350 wide, but the near one is a stick, 13 wide. At 306° the other is, at 8 wide.
2. **A filled shape whose stroke crosses itself, such as a bow tie, can go flat as it turns.**
   - Input: On blank sheets, with Shape, draw straight edges on the front through (-600, 1700), (700, 2350), (700, 1650), (-600, 2300) and back to the start. Leave the side guessed.
   - Right answer: A bow tie about 700 high at every angle. It's that high from the front, the side and both their mirror images, and its two wings are nearly alike. A bow tie whose stroke doesn't cross itself keeps its height.
   - What happened: It's 697 high at 0°, 45° and 90°, but 78 high at 135° and 315°.

### For the owner to decide

Worst first.

1. **On a phone, a tap that slips by 3 pixels is a stroke.** Should a finger have more leeway? In a window 390 wide, select the brown bear's Ear, choose Redraw, and tap the body on the side sheet, slipping 3 pixels down. The body isn't selected. Both ears' side outline becomes a speck, 0 wide and 39 high, with no message. With Move, such a tap on the belly shifts it 39 units. A slip of 2 pixels is still a click.
2. **Holding an arrow key uses up Undo.** Should a held key be one step, as a drag is? Choose New bear and Panda, select the nose, and on the front sheet hold Down and then Up, for 210 repeats in all, or about seven seconds. Each repeat is one of Undo's 200 steps, so the bear that the panda replaced can't be brought back.
3. **In high-contrast mode, the paints can't be told apart.** Should they keep their colours? With forced colours on and a dark theme, every swatch but the chosen one is an empty ring.
