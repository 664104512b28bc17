# Right Turns Only

A hedge maze grows on an island, a whole loop at a time, for walkers who can never turn left. Stones fly in from a barge and hedges rise beside them. A loop that would trap someone is crossed out in red, and never built. Visitors wander about, night falls, and the lake fills with candles.

    stet run     # serves it at http://127.0.0.1:8080, for a browser that has WebGPU
    stet prove   # proves the rules
    stet test    # runs the tests, some of them in Chromium. With --scripts, it runs the one in test/ too

## What you can do

- **Point,** and the maze grows there first. **Hold,** and it hurries to you, even across the water.
- **Tap** any spot. A lantern goes from the gate to the nearest path by the shortest legal route, and then comes home. Twelve can be out at once, and another puts out the oldest. The caption says "That spot" of yours, and "The ring" of one that the garden sent itself.
- **Paint** more lawn, or **Flood** some. For a garden of your own, choose **New garden**, then **Open water**, paint an island and plant its **Entrance**.
- **Try it** yourself, with the buttons or the arrow keys, and see whether you can match the shortest route.
- Set a **Puzzle,** and hand it out on paper or as a link.
- Order **More stones** when the pile runs out.
- **Undo** a slip, with the button, Ctrl+Z or Cmd+Z.
- Zoom with the wheel or a pinch, and pan with the right button or two fingers.

A new garden replaces the old one, and has its own pile. If you've worked on the old one, the page asks first, and the garden carries on behind the question. Work is painting or flooding that changes a square, planting the entrance, ordering stones, having a loop built while you hold, or placing the flag with a tap.

An address that ends in `?seed=7` fixes the random choices.

### Stray presses

- **A press on the garden is ignored, until it lifts, if it comes within half a second and 30 pixels of a click or tap on any button or menu item.** So a double click on Sheet doesn't also move the flag underneath. A disabled button counts too, and one that's pressed with the keyboard doesn't.
- **A stroke or a hold follows only the pointer that pressed.** A pen or a mouse that hovers meanwhile adds nothing to it, and doesn't end it.
- **It ends when the left button is let go,** whatever other button is down. The rest of that drag neither paints nor pans.

### Undoing a slip

**Undo** takes back your last stroke of Paint or Flood, or your last order of stones, whichever came later. There's one step, with no redo and no time limit.

- **A stroke** is everything from press to lift. The lawn that it painted goes back to the lake, and the lawn that it flooded comes back. Lawn that a path or its hedge now stands on stays, as it would under Flood. A stroke that changed no square doesn't count, and neither does a pinch or a pan. A stroke comes later than an order that's placed in the middle of it.
- **An order's** 300 stones go back, as long as the pile still has 300. An order goes back whole or not at all.
- **Planting the entrance** can't be undone, and leaves nothing to undo until your next stroke or order. A planting that's refused leaves Undo as it was.
- **The button is disabled** when there's nothing that it can take back: in a new garden or one that was just opened from a link, straight after an Undo or planting the entrance, when the maze stands on all that the stroke painted, or when the pile is too small. It never reaches past your last stroke or order to an earlier one.
- **It does nothing** in Try it or a puzzle, while a question is open, or in the middle of a stroke. Taps, holds, Try it and Puzzle aren't undone, and don't take the place of your last stroke or order.

Afterwards the gardener carries on. The tool, the view and the lanterns stay as they are, and the garden still counts as worked on.

### Setting a puzzle

**Puzzle** puts out the lanterns, plants a flag and fits the maze between the words and the buttons. It stays fitted if the window changes, until you zoom or pan. Until **Back,** the maze holds still, nothing paints or floods, and the garden sends no lantern of its own. The caption says how long the shortest way to the flag is, and how many ways are that short.

- **Hardest** puts the flag on the square with the longest shortest route, among those that have only one. Ties go to the northmost, and then the westmost.
- **Tap** to send a lantern and move the flag to its square, which can't be the gate. Puzzle starts as Hardest does, unless the flag was last placed by a tap, and then it returns there.
- **Try it** goes to the flag, which stays put meanwhile. **Again** starts over, and **Leave** returns to the puzzle. As in any Try it, a tap sends a lantern, and so does finishing by a longer way than was needed.
- **Share** has **Sheet,** which downloads the puzzle as one A4 page, **Answer,** which adds the caption and a lantern's route, and **Copy link.** If the browser won't copy the link, it's shown to copy by hand.

### Links keep gardens

A link holds the whole garden, with no server: its island, paths, gate, pile, loops and flag. It opens in Try it, and after Leave and Back it's a garden like any other. It begins as not worked on, with its flag counted as tapped and no traps refused. If a link is cut short or unreadable, or its garden breaks a rule of the maze, the stones or the flag, the page says so, uses none of it and opens as usual.

The garden is in the part of the address after the `#`. **Whenever no question is open, the address holds the link that the open garden came from,** or none if it came from none. So a reload opens that link afresh.

- **A link that's pasted into an open page** asks before it replaces a garden that has been worked on, even if it's that garden's own link. If you paste twice, the question is about the later sound link.
- **A link that's declined or refused** puts the address back. A refused one leaves alone a garden that has been worked on or came from a link, and gives a new Cloud in place of any other.
- **The browser's Back and Forward** close the question. Going to an address with no link puts the address back and leaves the garden alone, and going to one with a link is like pasting it.

## Its rules

A step goes to the next square of path, either straight ahead or to the right. A bend counts as a turn, and nobody turns on the spot. Walkers start under the gate facing north, and home is that square, whichever way they face.

### Proved

Of the maze, in site/src/rules:

- **Everyone can get home.** From every position and heading that a walker can reach, there's a route home with no left turn or U-turn. The maze keeps this by checking each addition and refusing any that fails. That check is proved to miss no trap, and a refused addition changes nothing.
- **A wrong choice costs steps, and never the puzzle.** From every position and heading that a walker can reach, every square of path can still be reached, at every stage of growth. That's checked in the same way. An addition that would cut a walker off from some path is a trap, even if the walker could get home, so it's refused and takes no stones.
- **A fair addition is accepted,** if it keeps those two rules and there are stones for it.

Of the whole garden, whatever is done to it and however much time passes:

- **Finished paths are never removed,** and the gate never moves. Only New garden or a link replaces the maze.
- **Once a garden counts as worked on, New garden and a pasted link only replace it after a yes to the question.** It never stops counting, and a new garden doesn't count. Planting the entrance, ordering stones and tapping the flag into place all make it count. That a stroke or a hold does is only tested, and so is which button means yes.
- **Every square of path uses one stone.** The paths and the pile add up to the first 1,500 stones and 300 for each order that wasn't undone, and the pile never goes below zero.
- **A tap sends a lantern to the nearest path, by the shortest legal route,** unless it would put the flag at the gate. Nearest is counted in squares across and down. The lantern comes home by the shortest route too, without turning round. Both routes are the shortest when it's sent, and a later loop may open a short cut.
- **A visitor's route is legal,** and once the visitor is tired, that route ends at the gate.
- **In Try it, the walk is legal, and stops just at the lantern or where both ways are open.** Only your choice takes it past a junction, and it goes the way that you chose. No choice can crash the walk or send it round for ever. The maze holds still meanwhile.
- **"Perfect!" is only said of a walk that nothing could beat,** and is said to everyone who finishes in as few steps as a lantern would take.
- **At the moment that the gardener gives up, the maze stops counting as growing,** whether the pointer is held or not. That the advice then says so, and goes on saying so, is only tested.

Of Undo:

- **One Undo takes back one stroke or one order, and never more.** A second Undo changes nothing, and the lanterns stay as they are.
- **Undoing an order takes just 300 stones from the pile,** and changes no square. If the pile has fewer, nothing happens.
- **Undoing a stroke puts back each square that it changed, and no other.** The exception is land under a path or its hedge, which is never sunk. No stones go back.
- **Only a later order, or a later stroke that changed a square, replaces what Undo would take back,** apart from planting. There's nothing to undo in a new garden, or in one that was just opened from a link.
- **Planting the entrance leaves nothing to undo,** not even a stroke that was under way. A planting that's refused changes nothing.
- **Undo is on offer just when it would change something.** It changes nothing in Try it, in a puzzle or in the middle of a stroke. That it does nothing behind the question is only tested.

Of a puzzle:

- **"No other is as short" is said just when it's true,** and no way is shorter than the number of steps that's worked out. When there are several shortest ways, their exact number is only tested, against a list of every walk.
- **Hardest picks the farthest square that has only one shortest way.** Ties go to the northmost, and then the westmost.
- **The flag stands on a path, and never at the gate.** While it's being set, a tap moves it to the lantern's square, or changes nothing if that's the gate. Try it goes to the flag, which never moves by itself.
- **The maze and its island hold still** while there's a flag.

Of a link, whatever its text:

- **It never opens a maze with a trap, or with stones that don't add up.** Each link is checked as it's opened. It's refused unless its maze passes the same check as any addition, and its paths and pile come to 1,500 stones and 300 for each order.
- **It opens with just the island, gate, paths, pile and flag that were read from it,** in Try it and not worked on. That a link reads back as it was written, and that a sound one is accepted, are only tested.

### Where the proofs stop

- **What you see is only tested.** The proofs are about the routes and figures that are worked out. They don't cover the picture, the sheet, the numbers and buttons that the page shows, or how far along a route someone has got.
- **Reading the pointer, the buttons, the keys and the address is only tested.** That includes which square you tapped, what counts as a stroke, where a stroke begins and ends, and that Try it, Leave, Puzzle and Back start and end what they should. So is the page's keeping the same garden from one frame to the next.
- **They don't rule out a crash or a freeze,** apart from in a choice in Try it. Indexes and sums that aren't proved safe are checked as the page runs.

### Only tested

- An entrance can be planted, and the maze does grow. It grows toward the pointer, has land under every path and comes to rest, from generated entrances on generated islands. Each ready-made island has room for its entrance in any window.
- When the maze rests, the page says that the gardener can't reach the bare lawn just if a meadow is left. That's lawn that's far from both the paths and the shore, and is joined to the maze by land.
- A maze comes out as far as a pointer that's held straight out from any side, and the page says so if the stones run out first.
- If the gardener has nothing left to try for a hold that's more than four squares from any path, the page says that the maze can't get any nearer. That goes when the maze grows, or the hold ends or comes near a path. A maze that had rested before the hold is then said to rest until it does grow. The advice to order stones, and Try it's, come before this and before the advice on bare lawn.
- Left untouched, Cloud, Heart and Atoll each fill at least half of the lawn that they began with, for all but one at most of seeds 1 to 200, at 390 by 844, 320 by 568 and 720 by 520.
- It fills most of an island, for the islands, entrances and seeds that the tests list. That can fail for others, as "Limits" says.
- A trap of either kind is crossed out and counted. If a walker could get home but not to every path, the cross is at the gate.
- A garden keeps time at any frame rate, for two months at least. After a week or so of being on screen, its picture moves less smoothly.
- A lantern that isn't put out gets home, and a visitor only leaves by the gate.
- Taps, holds, strokes, pinches and pans do what's said above, and a pinch or a pan neither paints nor sends a lantern. A test's browser can't drag with the right button, so that's tested on made-up events, in hand.tests.
- A stroke paints or floods only where its own pointer went while it was pressed, for generated mixes of a mouse, a pen and two fingers. test/two_buttons.py holds both of a mouse's buttons in Chromium.
- A press that comes just after a click, and beside it, doesn't reach the garden. That's tried for every button of the toolbars and the question, and every menu item, by mouse and by finger.
- No grown tree covers a finished path or a steering arrow. A tree that's in a new loop's way is felled, and one that would hide its path is cut back, both within a second. Trees on the open lawn stay.
- Nothing paints, pulls or sends a lantern while the question is open, even a press that began before it. Keeping the garden keeps the view and the tool too.
- Undo's button and keys work, for a stroke by a mouse or a finger, even one that's interrupted. Afterwards the gardener carries on, the advice is true, the tool and the view stay, and the garden's link is still sound.
- The sheet, the answer and the link have exactly the paths, gate and flag that were set, for gardens from generated sessions. The sheet changes with nothing but the maze and the flag.
- The answer's line follows a lantern's route, with arrowheads. It keeps to the right, so a path that's walked both ways has two lines, and it only touches itself to cross by a bridge.
- A link that's cut short or changed in a letter is refused. So is one with loops that overlap or are out of line, a path on or beside water, or a flag on a hedge.
- The address follows the open garden, through generated visits that paste, answer, reload and go Back and Forward.
- An untouched ready-made garden's link is under 2,000 characters, if the page's own address is under 200.
- A puzzle is fitted clear of the words and the buttons, and no lantern sets out by itself meanwhile.
- The question and every button fit in a window that's 280 pixels wide or more. Undo stands beside the toolbar, or above it if there's no room, and covers no words.
- The page shows the right figures and captions, and the picture has the lake, lawn, paving, hedges, gate, flag, courts, trees, barge, flying stones, refusals, lanterns, people and night lights where they should be. It has only been run on Chromium's software GPU.

That the figures can be read at night, and that a sheet prints on one A4 page, have only been looked at, in Chromium.

A claim can be wrong too, so slow models check the proved rules a second way. The one in maze.tests judges additions, the one in ways.tests counts routes, and the one in deeds.tests follows whole sessions of generated deeds.

## Why it looks as it does

A walker who turns right at every chance goes round the block on its right, and would be stuck at a corner that bent the other way. So each loop is a rectangle, and the maze can only widen from its corners. That leaves some lawn over. Where a narrow neck would shut off a whole meadow, the gardener widens the shore to get through, so a thin island may end up fatter than it was painted. If that isn't enough, it lays a long loop down a whole side of the maze. It lays a path on water only for a hold.

## Limits

- **A pocket between two wings of the maze can stay bare,** and holding the pointer there doesn't always help. Of about 3,500 mazes that were planted at random on broad islands, 48 left such a meadow, and three filled less than half of their island. The worst filled a third. Narrow islands fare worse.
- **A ready-made island can still fill less than half, though seldom.** With seeds 1 to 200, none does in the three windows that are tested. In 40 other windows, 6 of 1,600 Atolls did, and the worst filled 39%.
- **Only a link keeps a garden.** Nothing else is saved, so a reload loses whatever isn't in one.
- **A browser may tell the page nothing when you paste the address that it already has.** If pasting the open garden's own link does nothing, reload instead. A browser that takes that paste for a reload opens the link without asking.
- **A link isn't signed.** Anyone can make one with a sound garden that was never grown, or with more orders of stones, up to a pile of 10^15.
- **The link of a garden that fills the lake is longer,** at about 2,700 characters.
- **The keyboard presses buttons, undoes and steers in Try it, and no more.** It can't paint, flood, plant, pull, send a lantern, tap the flag into place, zoom or pan.
- **Each click of More stones is an order.** So a double click orders 600, and Undo takes back 300.
- **"Order more stones" stays up for a few seconds after an order,** until the gardener next builds or rests.
- **The "No left turns" notice can overlap Try it's caption** for its two seconds.
- **Each repeat of a held arrow key is a choice,** in Try it.
- **A finger that slides before a pinch's second lands has begun a stroke,** with Paint or Flood.
- **A lantern keeps the route that it was sent on,** and its caption keeps the count, even if a short cut opens. While a maze is young, one opens for about one lantern in eight.

## The code

It's all in site/src.

| | |
|-|-|
| rules/ | The law of right turns, a breadth-first search over positions and headings, the `Maze`, and the `Puzzle` with its count of ways. Start with maze.stet. |
| garden/ | The island, what a stroke has changed of it, and the gardener who proposes loops. What it proposes needs no proof, since the maze has the last word. |
| walkers/ | Lanterns, visitors and the trial. |
| world.stet | Puts those together, moves them on as time passes, and keeps what Undo would take back. |
| sharing/ | The sheet, the answer and the link. |
| picture/ | The shaders. The garden is drawn as colors and heights, which a later pass lights. There are no images or meshes. |
| app.stet | The page, with controls.stet and hand.stet for the pointer, panels.stet for the buttons and share.stet for downloads and copying. |

The page uses Stet's look, icons, dialog, menus, tooltips, toasts, shortcuts and gestures. It leaves out extra/zoomable, which pans on a plain drag and enlarges finished markup. Here a drag paints, and zooming has to move the shaders' camera.
