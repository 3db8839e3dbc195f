# Reviews

## 2027-01-09, at b1e5a08

**No bug found.** There are four gaps below for the owner to decide.

I read the rules, the state and the views, and drove the released page in Chromium. I tried:
- About 1,100 random edits in three sizes of window. After each I checked the drawn outlines, the twins, the layers at a random angle, the wobble's limit at its points and the bed's edges against sums of my own. I also checked some by Undo and Redo, and at the end I saved, reopened and reloaded each drawing.
- Keys behind Help, in the name field, in Attached to and while a row is lifted. The keyboard's pen, touch, a double poke, and a window 320 pixels wide.
- Files that are cut short, off the sheet, or have loops or repeated ids, and the same file twice. Two tabs, full storage, and a damaged kept drawing.
- The saved animation, whose frames played in order for six loops, and 60 chained, mirrored parts with the most points allowed.

### For the owner to decide

Worst first. Parts are ovals, given by the corners of their bounds.

1. **Moving one part can move another whose side is still guessed, and hide a third.** Should a guess stay put when its part isn't in hand or carried? The rule says that a move "changes no part that isn't in hand or carried". That holds of what was drawn, but not of what's shown. I don't count it as a bug, since README.md also promises that a guess stays in front of the earlier shapes that it overlaps.
   - Draw a belly, with its front from (-500, 2300) to (500, 3300) and its side from (600, 2300) to (1000, 3300). Then draw a head from (-800, 800) to (800, 2200), and leave its side guessed. Then draw a nose, with its front from (-100, 1500) to (100, 1700) and its side from (600, 1500) to (800, 1700). Attach nothing. Select the belly, and press Shift+Up once on the front sheet. The head jumps 800 forward on the side sheet, and the nose vanishes from the front sheet and the bed, with no message.
   - Draw a head from (-900, 600) to (900, 2200), and then an eye from (300, 1100) to (500, 1300), with its side guessed. Turn on Move alone, and drag the head 600 to the right on the side sheet. The eye goes 600 too.
2. **A replaced bear can be lost for good by a small change in another tab.** Should replacing unsaved work ask first? With your own bear open in two tabs, choose New bear and Panda in the first, and recolour the nose in the second. In the first, Undo is now disabled, while the message still says "Undo brings your last bear back." README.md names this limit of Undo, and that a reload does the same.
3. **Resizing on the front sheet puts a drawn side out of level.** Should the side's height follow, as it does in a move? Give a head the bounds (-800, 800) to (800, 2200) on both sheets, and drag its bottom right handle 1000 down on the front. Its front ends at 3200 and its side still at 2200, so it shrinks and grows as it rolls. The ticket for attaching asked for this.
4. **Wobble does nothing at 0° or 90°, and the page opens at 0°.** Is that wanted? Load the page and turn Wobble on, and the bear on the bed doesn't change. The ticket asks for a wobble in each frame, but SPEC.md says that these two angles look exactly as drawn. Help, the tooltip and README.md all say so.
