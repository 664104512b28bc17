# Right Turns Only

A hedge maze grows on an island, a whole loop at a time, for walkers who can never turn left. Stones fly in from a barge and hedges rise beside them. A loop that would trap someone is crossed out in red, and never built. Visitors wander about, night falls, and the lake fills with candles.

    stet run     # serves it at http://127.0.0.1:8080, for a browser that has WebGPU
    stet prove   # proves the rules
    stet test    # runs the tests, some of them in Chromium

## What you can do

- **Point,** and the maze grows there first. **Hold,** and it hurries to you, even across the water.
- **Tap** any spot. A lantern goes from the gate to the nearest path by the shortest legal route, and then comes home.
- **Paint** more lawn, or **Flood** some. For a garden of your own, choose **New garden**, then **Open water**, paint an island and plant its **Entrance**.
- **Try it** yourself, with the buttons or the arrow keys, and see whether you can match the shortest route.
- Order **More stones** when the pile runs out.
- Zoom with the wheel or a pinch, and pan with the right button or two fingers.

Nothing is saved. A new garden replaces the old one, and has its own pile. An address that ends in `?seed=7` fixes the random choices.

## Its rules

A step goes to the next square of path, either straight ahead or to the right. A bend counts as a turn, and nobody turns on the spot. Walkers start under the gate facing north, and home is that square, whichever way they face.

These are **proved** of every `Maze`, in site/src/rules:

- **Everyone can get home.** From every position and heading that a walker can reach, there's a route home with no left turn or U-turn. The maze keeps this by checking each addition and refusing any that fails. That check is proved to miss no trap, and a refused addition changes nothing.
- **A wrong choice costs steps, and never the puzzle.** From every position and heading that a walker can reach, every square of path can still be reached, at every stage of growth. That's checked in the same way. An addition that would cut a walker off from some path is a trap, even if the walker could get home, so it's refused and takes no stones.
- **Finished paths are never removed,** and the gate never moves.
- **Every square of path uses one stone.** The paths and the pile add up to the stones that were delivered, and the pile never goes below zero.
- **The routes that it gives are legal, and none is shorter,** both from the gate and back to it. That's in the maze as it stands when they're asked for, so a loop that's added later may open a short cut.

It's also proved, in site/src/walkers/trial.stet, that **no choice in Try it sends the walker round for ever** without coming to a junction or the lantern. That the walker stands somewhere that can be reached from the gate is checked on every choice.

These are only **tested**:

- A fair addition is accepted, as a slow model of the rules judges it.
- A trap of either kind is crossed out and counted. If a walker could get home but not to every path, the cross is at the gate.
- The maze does grow. It grows toward the pointer, fills most of an island and stays on dry land.
- Lanterns, visitors and the person who's steering keep to legal routes, and a tap finds the nearest path.
- No grown tree covers a finished path or a steering arrow. A tree that's in a new loop's way is felled, and one that would hide its path is cut back, both within a second. Trees on the open lawn stay.
- The page's figures are right, and the picture has the lake, lawn, paving, hedges, gate, courts, trees, barge, flying stones, refusals, lanterns, people and night lights where they should be. It has only been run on Chromium's software GPU.

## Why it looks as it does

A walker who turns right at every chance goes round the block on its right, and would be stuck at a corner that bent the other way. So each loop is a rectangle, and the maze can only widen from its corners. That leaves some lawn over. Where a narrow neck would shut off a whole meadow, the gardener widens the shore to get through, so a thin island may end up fatter than it was painted. If that isn't enough, it lays a long loop down a whole side of the maze.

## The code

It's all in site/src.

| | |
|-|-|
| rules/ | The law of right turns, a breadth-first search over positions and headings, and the `Maze`. Start with maze.stet. |
| garden/ | The island, and the gardener who proposes loops. It needs no proof, since the maze has the last word. |
| walkers/ | Lanterns, visitors and the trial. |
| world.stet | Puts those together, and moves them on as time passes. |
| picture/ | The shaders. The garden is drawn as colors and heights, which a later pass lights. There are no images or meshes. |
| app.stet | The page, with controls.stet for the pointer and panels.stet for the buttons. |

The page uses Stet's look, icons, menus, tooltips, toasts, shortcuts and gestures. It leaves out extra/zoomable, which pans on a plain drag and enlarges finished markup. Here a drag paints, and zooming has to move the shaders' camera.
