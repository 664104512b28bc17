# Reviews

## 2027-01-08, at e3a80fe

I found three bugs, all in handling input. None breaks a rule of the maze or the stones.

### What I tried

- **The built page in Chromium,** in real time, with mouse, touch, pen and key events, in windows from 280 to 1,280 pixels wide. That covered Undo after each kind of stroke, Ctrl+Z with Caps Lock and on Russian and Greek layouts, double presses, a lift outside the window, and links that were pasted, reloaded, cut short or given huge numbers.
- **120 random sessions** of 30 strokes, orders, holds and Undos, in a test that isn't committed. Every link read back unchanged, and the advice was true whenever the maze was left to rest.
- **A maze that fills the lake,** with 3,524 stones. A search of my own agreed with Hardest and with the captions of 25 tapped flags, and found no trap from a sample of its positions. Flooding all over it and undoing that restored every square, with no slow frame (measured without a GPU).
- **A link solved by the arrow keys,** which earned "Perfect!", and its Answer.

Nothing was tried on a real phone, pen or Mac, or in another browser.

### Bugs

The window is 720 by 520, and places are in pixels from its top left.

**1. A pinch paints a long stripe if a pen or a mouse is hovering, and the real stroke can't be undone any more.**

- Input: on Open water, dab Paint at (360, 110), which makes 177 squares of land. Put a finger down at (560, 350), and keep it still. Move a hovering pen, or a mouse with no button down, from (360, 110) to (361, 110). Put a second finger down at (460, 350), and lift both.
- Right: still 177 squares, and Undo takes back the dab. Nothing was dragged, and README.md says that a pinch neither paints nor counts as a stroke. That's what happens if nothing hovers.
- Seen: a stripe is painted from the finger to the hovering pointer, making 648 squares. Undo takes back the stripe, and leaves the dab.

**2. The address and the open garden get out of step, so a link's garden doesn't come back.** A is any sound link, and B is another.

- Input: open A, and press Leave, Back and More stones. Then do one of these:
  - Paste B, press "Keep this one", and reload.
  - Paste B without its last letter, and reload.
  - Paste A again, to get the saved garden back.
- Right: each reload opens A, since README.md says that a link stays in the address "until another garden replaces it, so a reload opens the link afresh". Pasting A asks whether to start over, as it says of any pasted link.
- Seen: the first reload opens a new Cloud, since keeping A's garden emptied the address. The second refuses the broken link again, and opens a Cloud. Pasting A does nothing at all, though a reload then opens it.
- Likewise, in any garden that's been worked on, paste A, paste B while the question is open, and press "Start over". B opens, but with an empty address, so a reload loses it.

**3. A drag with only the right button paints, if the left was let go after the right went down.**

- Input: on Open water with Paint, press the left button at (360, 200), press the right, and let go of the left. Drag to (560, 200), and let go of the right.
- Right: one dab of 177 squares. README.md says that a stroke ends at the lift, and that the right button pans and doesn't paint.
- Seen: the whole drag is painted, making 477 squares. Undo can only take it back together with the dab.

### For the owner to decide

These follow the ticket or README.md, or may be deliberate, but could hurt someone.

- **Undo after planting the entrance sinks the island, for good.** I painted 1,089 squares in one stroke, planted the entrance and pressed Ctrl+Z, as someone would who had planted it in the wrong place. The entrance stayed, 116 squares were left, and there's no redo. Should planting leave nothing to undo?
- **When the pile has run out, a stray order can only be undone for a moment.** With an empty pile, Undo was disabled within two seconds of More stones, since the gardener had laid 12 of them. This is README.md's first open question.
- **A slip of Paint beside the maze starts to become permanent within a second,** since the maze grows toward the pointer. Beside a maze of one loop, Undo left none of a slip after 0.3 seconds, 6 squares after one second, and 50 after four. This is the second open question.
- **A double click on More stones orders 600,** and only 300 can go back.
- **A pinch paints if its first finger slides before the second lands.** With a slide of 10 pixels it didn't, and with 12 it did. That dab then takes the place of the stroke that Undo would have taken back.

## 2027-01-08, at adf964d

This second review looked where the first didn't. I found one bug, again in handling input, and nothing that breaks a rule of the maze or the stones. The program hasn't changed, so the three bugs above still stand.

### What I tried

- **Pressing twice,** by mouse at 720 by 520 and 1,280 by 800: Try it, Puzzle, Leave, Back, Share's items, Open water and "Keep this one". I tried Sheet, Open water and "Keep this one" by finger too, at 390 by 844. A second press that lands on another button is ignored, and so is a press on the lake that closes a menu.
- **The layout** of each toolbar, New garden's menu and the question, in 18 windows from 280 by 400 and 568 by 260 up to 3,840 by 2,160. No button was cut off or covered.
- **Keys and addresses:** held arrow keys, Escape with the question over Try it, copying a link by hand, the browser's Back, bad percent signs, and seeds that are negative, huge or not numbers.
- **Crashing Chromium's GPU process** with a link open. The picture came back, with the same garden.
- **36 random sessions in the corners of the lake,** with strokes and holds beyond its edge, in a test that isn't committed. Each often went on from its own link. Nothing panicked, and all 576 links read back unchanged and gave the same Answer.

All input was emulated, in Chromium on Linux.

### Bug

**A double click on a menu's item, or on "Keep this one", also presses the garden underneath. So the Answer can be for a different puzzle than the Sheet.**

Both cases start from the rested Cloud of `?seed=1`, at 720 by 520. The two clicks are about 0.15 seconds apart, in the middle of the item or button.

- Input: press Puzzle, which puts the flag at (-27, -8), 80 steps away. Open Share and double-click Sheet, at pixel (448, 379). Then choose Answer, and Copy link.
  - Right: all three have the flag at (-27, -8). README.md says that they have exactly the flag that was set, and only Sheet was aimed at.
  - Seen: puzzle.svg has it at (-27, -8), but answer.svg and the link have it at (10, 14), 39 steps away. The flag moves on the screen too, with a lantern and a new caption, but nothing says that the sheet no longer matches. Undo doesn't bring a flag back, and the garden now counts as worked on.
  - It's the same with the clicks 0.3 seconds apart, at 1,280 by 800, and for a double tap at 390 by 844. A double click on Answer moves the flag too, as does one on Copy link at 1,280 by 800.
- Input: press More stones, and choose Paint. Choose New garden, then Heart, and double-click "Keep this one", at pixel (224, 94). Press Undo.
  - Right: the garden is kept as it was, with 2,214 squares of land, and Undo puts the pile back to 728, as in the ticket's case 7.
  - Seen: the second click paints a dab, making 2,273 squares. Undo takes back that dab, and the pile stays at 1,028 for good. With Flood at 1,280 by 800, it floods a square instead.
  - Likewise, a double click on Open water paints an islet on the new lake, and New garden then asks before replacing it.

### For the owner to decide

- **"Order more stones to go on" stays up after the order,** until the gardener next builds or rests. It stayed for 0.4 to 2.4 seconds in a maze of 1,500 to 2,700 stones, beside a pile of 300, and for up to 3.5 in a test. That invites a second order, and only one can be undone.
- **A held arrow key makes a choice at each repeat,** at junctions that the walker hasn't come to yet. In the rested Cloud's puzzle, Up and seven repeats took "You've taken 3" to 25 in about a third of a second. Only Again takes that back. Should repeats count?
- **"No left turns, and no turning back." overlaps Try it's caption** for its two seconds, in each window that I tried up to 900 pixels wide.
- **The browser's Back, after a link is pasted, empties the address and leaves the link's garden open.** That's another way into the first review's bug 2.
