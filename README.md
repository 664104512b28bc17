# Right Turns Only

Right Turns Only is a web page for a puzzle maker who wants mazes in which left turns are forbidden. It grows a hedge maze on an island, a whole loop at a time, and refuses any loop that would trap a walker. You plant a flag in the maze, and hand the puzzle out as a printed sheet with its answer, or as a link that anyone can play.

## Making a puzzle

Run `stet run` in this folder, and open http://127.0.0.1:8080 in a browser that has WebGPU.

1. **Grow a maze.** One starts by itself. Point to where it should grow first, or hold the pointer down to pull it there. **Paint** adds lawn, **Flood** takes lawn away, and **More stones** refills the pile. For an island of your own, choose **New garden** and **Open water**, paint one, and plant its **Entrance**.
2. **Set the puzzle.** Press **Puzzle**, which puts a flag on the hardest square. Tap a path to move the flag, or press **Try it** to walk the maze yourself.
3. **Hand it out.** Open **Share**, and choose **Sheet**, **Answer** or **Copy link**.

## An example

An island depends on the window's size, so first make the page 720 by 520, with the device toolbar in your browser's developer tools. At another size the steps are the same, but you'll get another maze with other figures, and the gardener may say that it can't reach some lawn.

1. Open http://127.0.0.1:8080/?seed=1, and keep the pointer off the page, since the maze would grow toward it. There are 24 stones laid and 1,476 in the pile.
2. Wait for a minute or two, until the page says "The gardener is resting. Paint more lawn, or hold to pull the maze." There are now 772 stones laid, 728 in the pile and 101 loops.
3. Press **Puzzle**. The caption says "The shortest way takes 80 steps. No other is as short."
4. Choose **Share** and **Sheet**, which downloads puzzle.svg. Then choose **Share** and **Answer**, which downloads answer.svg, with that caption and the route.
5. Choose **Share** and **Copy link**, and the page says "Link copied." Open the link in a new tab of any size, and it says "The lantern can be reached in 80 steps. You've taken 3." Those three steps lead to the first junction, where the arrow keys take over.

## What is proved, and what is only tested

`stet prove` shows that these hold in every garden, whatever is done to it:

- No walker is ever trapped. A finished path is never removed, and each square of it uses one stone from the pile.
- A lantern takes the shortest legal route, and "Perfect!" and "No other is as short" are only said when they're true.
- Undo takes back one stroke or one order, and never sinks a path.
- A garden that counts as worked on is only replaced after you say yes.
- No link opens a maze that has a trap, or stones that don't add up.

The rules below say exactly how far that goes. **A rule is proved if it ends with "(Proved.)", and otherwise it's only tested.** The proofs leave out these things:

- They don't show that a maze grows, or fills its island.
- They cover the routes and figures that are worked out, and not what you see. The picture, the sheet, the page's numbers and buttons, and how far along a route someone has got are only tested.
- Reading the pointer, the buttons, the keys and the address is only tested. That includes which square you tapped, where a stroke begins and ends, which button means yes, and that Try it, Leave, Puzzle and Back start and end what they should. So is the page's keeping the same garden from one frame to the next.
- They don't rule out a crash or a freeze, except in a choice in Try it. Indexes and sums that aren't proved safe are checked as the page runs.

`stet test` runs the tests, which take about ten minutes and need Chromium. With `--scripts` it also runs test/two_buttons.py, which holds down both of a mouse's buttons. The picture has only been run on Chromium's software GPU. That the figures can be read at night, and that a sheet prints on one A4 page, have only been looked at.

A claim can be wrong too, so slow models check the proved rules a second way. The one in rules/maze.tests judges additions, the one in rules/ways.tests counts routes, and the one in deeds.tests follows whole sessions of generated deeds.

## The rules

### The maze and its stones

A step goes to the next square of path, either straight ahead or to the right. A bend counts as a turn, and nobody turns on the spot. Walkers start under the gate facing north, and home is that square, whichever way they face.

- From every position and heading that a walker can reach, there's a route home, and one to every square of path. So a wrong choice costs steps, and never the puzzle. (Proved.)
- Each addition is checked, and one that would break that rule is refused as a trap, and changes nothing. A fair one is accepted if there are stones for it. (Proved.)
- Finished paths are never removed, and the gate never moves. Only New garden or a link replaces the maze. (Proved.)
- Every square of path uses one stone. The paths and the pile add up to a garden's first 1,500 stones and 300 for each order that wasn't undone, and the pile never goes below zero. (Proved.)
- A trap is crossed out in red, and counted. If a walker could get home but not to every path, the cross is at the gate.

### Growing

- An entrance needs lawn, and each ready-made island has room for its own in any window. The maze grows from it toward the pointer, has land under every path, and comes to rest.
- A hold hurries the maze to the pointer, even across the water. It comes out as far as a pointer that's held straight out from any side, and the page says so if the stones run out first.
- At the moment that the gardener gives up, the maze stops counting as growing, whether the pointer is held or not. (Proved.)
- The advice then says why, and goes on saying so. At rest, it says that the gardener can't reach the bare lawn just if a meadow is left. That's lawn that's far from both the paths and the shore, and is joined to the maze by land.
- If the gardener has nothing left to try for a hold that's more than four squares from any path, the page says that the maze can't get any nearer. That goes when the maze grows, or the hold ends or comes near a path. A maze that had rested before the hold is then said to rest until it does grow. The advice to order stones, and Try it's, come before this and before the advice on bare lawn.
- Left untouched, Cloud, Heart and Atoll each fill at least half of their lawn, for all but one at most of seeds 1 to 200, at 390 by 844, 320 by 568 and 720 by 520. The maze fills most of an island for the islands, entrances and seeds that the tests list.

### Lanterns, visitors and Try it

- A tap sends a lantern from the gate to the nearest path, counted in squares across and down. It goes by the shortest legal route, and its route home is the shortest too, without turning round. (Proved.)
- Twelve lanterns can be out at once, and another puts out the oldest. One that isn't put out gets home. The caption says "That spot" of yours, and "The ring" of one that the garden sent itself.
- A visitor's route is legal, and once the visitor is tired, it ends at the gate. (Proved.)
- A visitor only leaves by the gate.
- In Try it, the maze holds still. The walk is legal, and stops just at the lantern or where both ways are open. Only your choice takes it past a junction, and it goes the way that you chose. No choice can crash the walk or send it round for ever. (Proved.)
- "Perfect!" is only said of a walk that nothing could beat, and is said to everyone who finishes in as few steps as a lantern would take. (Proved.)
- You steer with the buttons or the arrow keys, and Leave or Escape ends Try it. Meanwhile a tap sends a lantern, and so does finishing by a longer way than was needed.

### Undo

A stroke is everything that Paint or Flood does from press to lift, even if it's interrupted. The Undo button, Ctrl+Z and Cmd+Z all undo.

- Undo takes back your last stroke that changed a square, or your last order of stones, whichever ended later. It has one step, no redo and no time limit. Taps, holds, Try it and Puzzle aren't undone, and don't take the place of a stroke or an order. (Proved.)
- Undoing a stroke puts back each square that it changed, and no other, except that land under a path or its hedge is never sunk. No stones go back. (Proved.)
- Undoing an order takes just 300 stones from the pile, and changes no square. If the pile has fewer, nothing happens. (Proved.)
- There's nothing to undo in a new garden, in one that was just opened from a link, or after an Undo. Planting the entrance leaves nothing either, not even a stroke that was under way. (Proved.)
- Undo is on offer just when it would change something, so not when the maze stands on all that a stroke painted. It does nothing in Try it, in a puzzle or in the middle of a stroke. (Proved.)
- Undo puts out no lantern, and a planting that's refused changes nothing. (Proved.)
- Undo does nothing while the question about a new garden is open. It doesn't change the tool or the view. Afterwards the gardener carries on, the advice is true and the garden's link is sound.

### Puzzles

**Puzzle** puts out the lanterns, plants a flag and fits the maze between the words and the buttons. It stays fitted if the window changes, until you zoom or pan. Until **Back**, the garden sends no lantern of its own.

- The maze and its island hold still while there's a flag. (Proved.)
- Hardest puts the flag on the farthest square that has only one shortest way. Ties go to the northmost, and then the westmost. Puzzle starts there too, unless the flag was last placed by a tap, and then it returns to that square. (Proved.)
- The flag stands on a path, and never at the gate. While it's being set, a tap sends a lantern and moves the flag to its square, or does neither if that's the gate. Try it goes to the flag, which never moves by itself. (Proved.)
- "No other is as short" is said just when it's true, and no way is shorter than the number of steps that's worked out. (Proved.)
- The caption gives that number. If several ways are that short, it says how many.
- In a puzzle's Try it, **Again** starts over, and **Leave** returns to the puzzle.

### Sheets, answers and links

- The sheet, the answer and the link have exactly the paths, gate and flag that were set. The sheet is one A4 page, and changes with nothing but the maze and the flag.
- The answer adds the caption and a lantern's route, with arrowheads. Its line keeps to the right, so a path that's walked both ways has two lines, and it only touches itself to cross by a bridge.
- A link holds the whole garden after its `#`, with no server, and reads back as it was written. An untouched ready-made garden's link is under 2,000 characters, if the page's own address is under 200. If the browser won't copy a link, it's shown to copy by hand.
- Each link is checked as it's opened. It's refused unless its maze passes the same check as any addition, and its stones add up. (Proved.)
- A link opens in Try it, with just the island, gate, paths, loops, pile and flag that were read from it. It isn't worked on, its flag counts as tapped, and no traps have been refused. (Proved.)
- A sound link is accepted, and after Leave and Back it's a garden like any other. One that's cut short or changed in a letter is refused. So is one with loops that overlap or are out of line, a path on or beside water, or a flag on a hedge. The page says so, and uses none of it.

### New gardens and the address

- A garden counts as worked on once you plant its entrance, order stones or tap the flag into place. It never stops counting, even after Undo, and a new garden doesn't count. (Proved.)
- A stroke that changes a square is work too, and so is having a loop built while you hold.
- New garden and a pasted link only replace a garden that has been worked on after a yes to the page's question. (Proved.)
- The garden carries on behind the question, but nothing paints, pulls or sends a lantern, even a press that began before it. Keeping the garden keeps the view and the tool too.
- Whenever no question is open, the address holds the link that the open garden came from, or none if it came from none. So a reload opens that link afresh, and a link that's declined or refused puts the address back.
- Pasting the garden's own link is like pasting any other. If you paste twice, the question is about the later sound link. A refused link leaves alone a garden that has been worked on or came from a link, and gives a new Cloud in place of any other.
- The browser's Back and Forward close the question. Going to an address with no link leaves the garden alone, and going to one with a link is like pasting it.
- An address that ends in `?seed=7` fixes the random choices.

### Pointing

- The wheel or a pinch zooms, and the right button or two fingers pan. A pinch or a pan neither paints nor sends a lantern.
- A stroke or a hold follows only the pointer that pressed. A pen or a mouse that hovers meanwhile adds nothing to it, and doesn't end it.
- It ends when the left button is let go, whatever other button is down. The rest of that drag neither paints nor pans.
- A press on the garden is ignored, until it lifts, if it comes within half a second and 30 pixels of a click or tap on any button or menu item. So a double click on Sheet doesn't also move the flag underneath. A disabled button counts too, and one that's pressed with the keyboard doesn't.

### The picture

- The page shows the right figures and captions. The picture has the lake, lawn, paving, hedges, gate, flag, courts, trees, barge, flying stones, refusals, lanterns, people and night lights where they should be.
- No grown tree covers a finished path or a steering arrow. A tree that's in a new loop's way is felled, and one that would hide its path is cut back, both within a second. Trees on the open lawn stay.
- The question and every button fit in a window that's 280 pixels wide or more. Undo stands beside the toolbar, or above it if there's no room, and covers no words.
- A garden keeps time at any frame rate, for two months at least. After a week or so of being on screen, its picture moves less smoothly.

## Why the maze looks as it does

A walker who turns right at every chance goes round the block on its right, and would be stuck at a corner that bent the other way. So each loop is a rectangle, and the maze can only widen from its corners. That leaves some lawn over. Where a narrow neck would shut off a whole meadow, the gardener widens the shore to get through, so a thin island may end up fatter than it was painted. If that isn't enough, it lays a long loop down a whole side of the maze. It lays a path on water only for a hold.

## Limits

- **A pocket between two wings of the maze can stay bare,** and holding the pointer there doesn't always help. Of about 3,500 mazes that were planted at random on broad islands, 48 left such a meadow, and three filled less than half of their island. The worst filled a third. Narrow islands fare worse.
- **A ready-made island can still fill less than half, though seldom.** With seeds 1 to 200, none does in the three windows that are tested. In 40 other windows, 6 of 1,600 Atolls did, and the worst filled 39%.
- **Only a link keeps a garden.** Nothing else is saved, so a reload loses whatever isn't in one.
- **A browser may tell the page nothing when you paste the address that it already has.** If pasting the open garden's own link does nothing, reload instead. A browser that takes that paste for a reload opens the link without asking.
- **A link isn't signed.** Anyone can make one with a sound garden that was never grown, or with more orders of stones, up to a pile of 10^15.
- **The link of a garden that fills the lake is longer,** at about 2,700 characters.
- **The keyboard presses buttons, undoes and steers in Try it, and no more.** It can't paint, flood, plant, pull, send a lantern, tap the flag into place, zoom or pan.
- **Each click of More stones is an order.** So a double click orders 600, and Undo takes back 300.
- **"Order more stones" stays up for a few seconds after an order,** until the gardener next builds or rests.
- **The "No left turns" notice can overlap Try it's caption** for its two seconds.
- **Each repeat of a held arrow key is a choice,** in Try it.
- **A finger that slides before a pinch's second lands has begun a stroke,** with Paint or Flood.
- **A lantern keeps the route that it was sent on,** and its caption keeps the count, even if a short cut opens. While a maze is young, one opens for about one lantern in eight.

## The code

It's all in site/src, and a module's own tests are beside it.

| Place | What it holds |
|-|-|
| rules/ | These are the law of right turns, a search over positions and headings, the `Maze`, and the `Puzzle` with its count of ways. Start with maze.stet. |
| garden/ | It has the island, the brushes and their strokes, the numbers of stones, and the gardener who proposes loops. What the gardener proposes needs no proof, since the maze has the last word. |
| walkers/ | It has the lanterns and their timer, the visitors and Try it's walk. |
| world/ | world.stet puts those together and moves them on as time passes. Its parts are undo.stet for strokes, orders and Undo, flag.stet for the puzzle, and walking.stet for the walkers. growth.stet has the gardener's pace and the phase, and works.stet has the barge and the flying stones. |
| sharing/ | It makes the sheet, the answer and the link. |
| picture/ | These are the shaders. The garden is drawn as colors and heights, which a later pass lights. There are no images or meshes. |
| app.stet | This is the page. On each frame it passes requests to the world, steps it and draws it. |
| controls.stet | It queues those requests. hand.stet reads the pointer, keys.stet reads the keys, clicks.stet spots double clicks, and viewport.stet pans and zooms. |
| address.stet | It follows pasted links and keeps the address true. question.stet asks before a garden is replaced. |
| panels.stet | It draws the words and buttons. status.stet works out what they say, and share.stet downloads and copies. |
| page_tests/ | These tests open the page, with a file for each subject. |
| testing/ | These are the helpers that tests share. A page test opens the page with tabs.tests, finds a place with pixels.tests, and presses it with pointers.tests. |

The page uses Stet's look, icons, dialog, menus, tooltips, toasts, shortcuts and gestures. It leaves out extra/zoomable, which pans on a plain drag and enlarges finished markup. Here a drag paints, and zooming has to move the shaders' camera.
