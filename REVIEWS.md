# Reviews

## 2027-01-08, at e3a80fe

I found three bugs, all in handling input. None breaks a rule of the maze or the stones.

### What I tried

- **The built page in Chromium,** in real time, with mouse, touch, pen and key events, in windows from 280 to 1,280 pixels wide. That covered Undo after each kind of stroke, Ctrl+Z with Caps Lock and on Russian and Greek layouts, double presses, a lift outside the window, and links that were pasted, reloaded, cut short or given huge numbers.
- **120 random sessions** of 30 strokes, orders, holds and Undos, in a test that isn't committed. Every link read back unchanged, and the advice was true whenever the maze was left to rest.
- **A maze that fills the lake,** with 3,524 stones. A search of my own agreed with Hardest and with the captions of 25 tapped flags, and found no trap from a sample of its positions. Flooding all over it and undoing that restored every square, with no slow frame (measured without a GPU).
- **A link solved by the arrow keys,** which earned "Perfect!", and its Answer.

Nothing was tried on a real phone, pen or Mac, or in another browser.

### Bugs

The window is 720 by 520, and places are in pixels from its top left.

**1. A pinch paints a long stripe if a pen or a mouse is hovering, and the real stroke can't be undone any more.**

- Input: on Open water, dab Paint at (360, 110), which makes 177 squares of land. Put a finger down at (560, 350), and keep it still. Move a hovering pen, or a mouse with no button down, from (360, 110) to (361, 110). Put a second finger down at (460, 350), and lift both.
- Right: still 177 squares, and Undo takes back the dab. Nothing was dragged, and README.md says that a pinch neither paints nor counts as a stroke. That's what happens if nothing hovers.
- Seen: a stripe is painted from the finger to the hovering pointer, making 648 squares. Undo takes back the stripe, and leaves the dab.

**2. The address and the open garden get out of step, so a link's garden doesn't come back.** A is any sound link, and B is another.

- Input: open A, and press Leave, Back and More stones. Then do one of these:
  - Paste B, press "Keep this one", and reload.
  - Paste B without its last letter, and reload.
  - Paste A again, to get the saved garden back.
- Right: each reload opens A, since README.md says that a link stays in the address "until another garden replaces it, so a reload opens the link afresh". Pasting A asks whether to start over, as it says of any pasted link.
- Seen: the first reload opens a new Cloud, since keeping A's garden emptied the address. The second refuses the broken link again, and opens a Cloud. Pasting A does nothing at all, though a reload then opens it.
- Likewise, in any garden that's been worked on, paste A, paste B while the question is open, and press "Start over". B opens, but with an empty address, so a reload loses it.

**3. A drag with only the right button paints, if the left was let go after the right went down.**

- Input: on Open water with Paint, press the left button at (360, 200), press the right, and let go of the left. Drag to (560, 200), and let go of the right.
- Right: one dab of 177 squares. README.md says that a stroke ends at the lift, and that the right button pans and doesn't paint.
- Seen: the whole drag is painted, making 477 squares. Undo can only take it back together with the dab.

### For the owner to decide

These follow the ticket or README.md, or may be deliberate, but could hurt someone.

- **Undo after planting the entrance sinks the island, for good.** I painted 1,089 squares in one stroke, planted the entrance and pressed Ctrl+Z, as someone would who had planted it in the wrong place. The entrance stayed, 116 squares were left, and there's no redo. Should planting leave nothing to undo?
- **When the pile has run out, a stray order can only be undone for a moment.** With an empty pile, Undo was disabled within two seconds of More stones, since the gardener had laid 12 of them. This is README.md's first open question.
- **A slip of Paint beside the maze starts to become permanent within a second,** since the maze grows toward the pointer. Beside a maze of one loop, Undo left none of a slip after 0.3 seconds, 6 squares after one second, and 50 after four. This is the second open question.
- **A double click on More stones orders 600,** and only 300 can go back.
- **A pinch paints if its first finger slides before the second lands.** With a slide of 10 pixels it didn't, and with 12 it did. That dab then takes the place of the stroke that Undo would have taken back.
