# Pull a Blanket Thread

A plaid picnic blanket that nobody minds losing. Pinch one of its threads and pull: the cloth gathers
into puckers until your pull beats the thread's grip, and then the thread slides out, leaves a pale
run, and is wound onto a ball of yarn.

It's a web page on a 2D canvas, written in Stet. Stet's pages are experimental, and this one has been
tried only in Chromium.

    stet run --watch    # serves it at http://127.0.0.1:8080
    stet test           # needs Node 22.15 or later, and Chromium
    stet prove
    stet release        # writes the site to site/dist

## Using it

| Tool | Key | What it does |
|-|-|-|
| Pinch | 1 | Takes a thread by its fringe, or anywhere in the cloth. The gauge sets your pull against its grip. Pull far and hold, and your fingers wind it right out. |
| Fray | 2 | Rubs the fringe into fluff, and works the edge of the weave loose. |
| Part | 3 | Pushes threads apart. A few things have been left on the grass underneath. |
| Smooth | 4 | Flattens puckers, closes gaps and straightens the fringe. |

A mouse, a pen or one finger works the hand. With the keyboard, Tab to the blanket, move with the
arrows, and press or let go with Space. The swatches spread out a fresh blanket that's woven to fit
the window. There's no undo, and nothing is saved.

## The rules that it keeps

They're in `site/src/weave.stet`, and no other file can change a weave's threads.

1. **Each remaining crossing keeps its original over-or-under order.** It's proved that a new blanket
   has all of its crossings, that no change to it makes a crossing or turns one over, and that the
   thread that shows at a crossing is the one that the loom put on top.
2. **A thread slides only when the pull beats the combined grip of the crossings that still hold it.**
   Each crossing grips with 3 g. It's proved that a thread slides exactly when the pull is more than
   that total, that a weaker pull changes nothing in the weave, and that no other thread slides with
   it. Turning the hand's distance into grams is only tested.
3. **The plaid is always drawn from the threads actually present.** It's proved that the thread that's
   chosen to show at a spot is one that's there, that none is chosen only where both have gone, and
   that a pulled thread keeps its dye and its length. Painting that choice is only tested, by reading
   back stitches and pixels.

It's also proved that pushing threads apart never makes two of them change places along a third,
before any folds are laid over that, and that no thread in a new blanket passes over or under more
than two in a row.

The puckers, the loose yarn, the fraying, the ball and all of the controls are only tested. The tests
turn the sound on but don't listen to it.

### Where the brief was silent

- A loop has to beat the crossings on both of its sides together.
- Parting and fraying push threads sideways, and never draw one along its length, so they don't have
  to beat any grip.
- A thread that nothing crosses any more is free, so the last weft takes all of the warps with it.
- Smoothing doesn't put back a thread, a loop or the twist in a frayed end.
- Crossings and loose yarn are simulated, but a fold's height is worked out from how much the cloth is
  squeezed there. Loose yarn doesn't tangle.

## Finding your way round `site/src`

| | |
|-|-|
| The rules, in whole numbers | `plaid`, `thread`, `weave`, `spacing` |
| How the cloth and the yarn move | `blanket`, `drape`, `folds`, `surface`, `strand`, `ball` |
| What the hand does | `picnic`, `tool`, `picking`, `pinch`, `gather`, `fraying`, `parting` |
| Drawing | `stitches`, `loose_yarn`, `fibers` and `ball_yarn` cut it into the pieces that `yarn` describes, and `raster` stamps them, as Wasm. `stage`, `camera`, `brush` and `paint_*` have the canvases |
| The page | `app`, `session`, `pointer`, `keyboard`, `toolbar`, `shelf`, `gauge`, `readout`, `sound` |

The page uses Stet's look, icons, tooltips and shortcuts. It leaves extra/gestures, which pans and
zooms, since a drag here always belongs to the hand, and extra/undo, since a pulled thread is meant
to stay pulled.
