# Pull a Blanket Thread

A plaid picnic blanket that nobody minds losing. Pinch one of its threads and pull: the cloth gathers
into puckers until your pull beats the thread's grip, and then the thread slides out, leaves a pale
run, and is wound onto a ball of yarn. Darn that yarn back in where you like, to mend the blanket or
to make a plaid of your own.

It's a web page on a 2D canvas, written in Stet. Stet's pages are experimental, and this one has been
tried only in Chromium.

    stet run --watch    # serves it at http://127.0.0.1:8080
    stet test           # needs Node 22.15 or later, and Chromium. With --scripts, Python 3.10 too
    stet prove
    stet release        # writes the site to site/dist

## Using it

| Tool | Key | What it does |
|-|-|-|
| Pinch | 1 | Takes a thread by its fringe, or anywhere in the cloth. The gauge sets your pull against its grip. Pull far, or to the window's edge, and hold, and your fingers wind it right out. |
| Fray | 2 | Rubs the fringe into fluff, and works the edge of the weave loose. |
| Part | 3 | Pushes threads apart. A few things have been left on the grass underneath. |
| Smooth | 4 | Flattens puckers, closes gaps and straightens the fringe. |
| Darn | 5 | Weaves yarn from the ball into a run, for as long as you hold. Pick its dye in the panel, or press Mend (M) there to darn every run at once. |

A mouse, a pen or one finger works the hand. With the keyboard, Tab to the blanket, move with the
arrows, and press or let go with Space or Enter. Escape lets go too. While a key has the hand down, the
mouse takes it over only by pressing. Darn's dyes and Mend are buttons, which Tab reaches too. The swatches spread out a fresh
blanket that's woven to fit the window. There's no undo, and nothing is saved.

## The rules that it keeps

The proofs are about *the weave*: the record of each thread's dye, and of which part of it is in which
crossing. They start in `site/src/weave.stet`, and are carried up through `blanket` and `picnic` to the
hand. They hold for the life of one blanket, and these gaps are common to all of them:

- **What you see and what you press are only tested.** That's the controls, which thread or run a press
  takes, the gauge and the panel, the painted pixels, and how the cloth, loose yarn and ball move.
- **They don't rule out a panic or a freeze.** The tests play at random to look for one.

1. **Every crossing, old or darned, has the loom's over-or-under order.** A fold or a bunch of threads
   may hide a crossing, or even cover it with its own under thread. Once the cloth is smoothed flat,
   the right thread shows there again.
   - Proved: a fresh blanket has all of its crossings, even with its loop drawn out. Only darning makes
     a crossing, and nothing turns one over. The drawing is told the loom's order at each one.
   - Only tested: the loom's three patterns, and that the top thread is the one that gets painted.
2. **A thread slides only when the pull beats the combined grip of the crossings that still hold it.**
   Each crossing grips with 3 g. A loop has to beat the crossings on both of its sides together.
   Parting and fraying needn't beat a grip, since they draw no yarn out.
   - Proved: a pinched thread slides exactly when the pull is more than its grip. No other thread
     slides with it, and no crossing of two others is lost. Its end leaves a crossing only when that
     side has no slack left. Taking hold and keeping perfectly still never slides it, even at the
     window's edge. Apart from drawing out a fresh blanket's loop, only the hand's pull and darning
     change the weave. So fraying, parting, smoothing, letting go and resizing never do.
   - Only tested: how a hand's movement turns into grams, the figure of 3 g, and which side of a loop
     gives first.
3. **The plaid is always drawn from the threads actually present.**
   - Proved: every row and column has one thread of the right length, in the cloth or free, which
     starts with the plaid's dye. A thread is free once nothing crosses it. A stitch is drawn only where
     its thread is, and in a color that's worked out from that thread's dye. So is the bare yarn across
     a parted gap, which is never drawn where that yarn is out in a loop.
   - Only tested: the stripes and colors themselves, that every stitch is drawn and in the right place,
     that yarn in the fingers isn't drawn twice, and that the picture keeps up with each change.
4. **No sound plays while Sound is off.**
   - Proved: the page sends its speaker a note only while Sound is on.
   - Only tested: that it does send notes then, and asks to cut off one that's still fading. Nobody has
     listened.
5. **Yarn is never made, lost or dyed.** For each dye, the wefts in the cloth, lying free and on the
   ball add up to what the fresh blanket had, and so do the warps.
   - Proved: those totals never change, and nor does the dye of a thread that's in the cloth. No part of
     such a thread is ever on the ball. While Darn is the tool, every free thread is wholly on it.
   - Only tested: the numbers in the panel, and the ball's size and the dyes that it shows.
6. **Darning never slides a thread through a crossing, and never removes one.** It's the only thing
   that makes a crossing, puts a thread back or changes which dye a row or a column has, and the only
   thing but a pull that changes the weave. Mend counts as darning, here and in the other rules.
   - Proved: all of that, by hand and by Mend, and that neither darns unless Darn is the tool.
   - Only tested: that the needle weaves what it should, and all of "Darning" below. A plain model of
     those rules is compared with random pulls and darns.
7. **A second press of Mend, straight after the first, changes nothing in the blanket.**
   - Proved: Mend lets go, and stops only when it finds no place left to darn. If it finds none to begin
     with, the press leaves the blanket exactly as it was.
   - Only tested: that Mend finishes, that it finds every place that it should, and so that the checks
     come back. The same goes for the dyes that it gives, and all the rest of "Mending" below.
8. **After Mend, the panel has told of every way in which that press fell short, and exactly the threads
   that still have a run are marked.**
   - Proved: Mend leaves a mark on just those threads, a fresh blanket has none, and nothing else adds
     one. Until the next Mend, a thread loses its mark exactly when it's pinched or comes free.
   - Only tested: what the panel says, and that marks are painted in the right place. The proof shares
     Mend's idea of what there is to cross, and the plain model checks that.

It's also proved that no thread in a fresh blanket passes over or under more than two in a row, and that
parting and fraying keep the crossings along each thread in order. Puckers and folds are added after
that, and can still make two of them overlap on the screen.

### Darning

- **The yarn.** Choosing Darn puts every free thread on the ball at once. The panel offers each dye
  that's there, with its numbers of wefts and warps. The first is chosen until you pick another, and
  again once yours has run out. A weft fits any row, and a warp any column. The ball shrinks as it's
  used, shows only dyes that it still has, and goes when it's empty.
- **The run.** A run is an empty stretch of a row or a column, with something in it to cross. Pointing
  highlights the nearest within a width and a half, the row if it's a tie, and a press takes it.
- **The needle** weaves along that run at 30 places a second while the hand stays down, wherever the
  hand moves. Letting go stops it, and leaves the rest hanging as a loose end.
  - In a wholly empty row or column it starts from the end nearer the hand. At its first crossing it
    takes an unfrayed thread of the chosen dye off the ball, and the count drops. The finished thread
    lies as the loom's did, fringe and all, and is like any other.
  - Where a thread is still partly in, it carries on with that thread's own loose end on the run's
    side, as far as that reaches, whichever dye is chosen.
  - It passes over places where the crossing thread is missing. But if that thread's last crossing is
    in the very next place, with a loose end on this side, it weaves that end in too. So a lost edge
    can be rebuilt, a row at a time.
- **A press that can do nothing changes nothing,** and the panel says why: there's no run here, the ball
  has no such weft or warp, or the thread is too short and has to be pulled out first.
- **Loops and ends stand out from the cloth,** even on their own color. They have a rim, which is pale
  round a dark dye and dark round a pale one. A fringe has none, unless it's held, drawn out longer or
  laid on the cloth.

### Mending

Mend is in Darn's panel, even with no ball, and M does the same. With any other tool, M does nothing.

- **One press darns every run,** and then each run that this has made, so a lost edge or corner is
  rebuilt however deep it is. If the needle is at work, the hand lets go first.
- **A wholly empty row or column gets the dye that the fresh blanket had there,** whichever is chosen.
  A thread that's partly in is finished with its own loose end, and keeps its dye. Each lies as if it
  had been darned by hand, and is like any other.
- **It doesn't smooth.** Puckers, gaps, loops, frayed ends and finished darns stay as they are, though
  the cloth shifts a little as the new threads tie it together. A fringe that's woven in at a lost edge
  keeps its shape, even if that's untidy.
- **If there's no run anywhere, nothing changes,** and the panel says "There's no run to mend."

In two cases the checks can't all come back without breaking a rule above. The rule wins, and the panel
tells of every way in which that press fell short, so it may tell of both. That can be read in full in
the smallest windows, beside any dyes that are left.

- **The dye has been darned in somewhere else.** Mend can't dye yarn (rule 5) or take a darn out
  (rule 6). So once a dye has run out, its rows or columns get yarn that no other empty one is waiting
  for. To get the plaid back, pull out the threads that are out of place, and press Mend again.
- **A thread has been drawn partway out, and is too short.** Mend can't slide it back (rule 6), so it's
  woven in as far as it reaches, and the rest of its run stays. So does any part of a lost edge that
  this leaves with nothing to cross. Pull the thread out, and press Mend again.

**Mend marks exactly the threads that it leaves with a run,** and the message refers to the mark. That's a
bright blue outline along the whole thread, which leaves its dye showing. It moves with the cloth, and
lasts through changes of tool and window until that thread is next pinched, or comes free. Each Mend
marks afresh, and a fresh blanket has no marks. An empty place with nothing to cross isn't a run, so if
only such places are left, nothing is marked, and the panel says that some threads are too short to
rebuild the edge.

### Loops

These are only tested.

- **A loop that nobody holds never swings round by itself.** It shifts with the cloth, and otherwise lies
  as it was left. While other threads are pulled, darned or mended, or the cloth is parted or smoothed,
  it keeps its rough shape and stays within a quarter turn of where it pointed.
- **A loop in the fingers follows them.** When it's let go it springs back to its own length, and points
  the way that it was drawn. If its thread is pulled somewhere else, it shrinks toward its root.

### The window

These are only tested.

- **At the edge, a pull goes on.** Once a hand has drawn a thread out, it keeps pulling while it's within
  20 pixels of the window's edge or beyond it. The gauge climbs, the cloth gathers, and the thread is out
  within ten seconds. Leaving those 20 pixels stops it, and so does letting go, or going back to where
  the hand took hold. A thread counts as drawn out once the hand has moved a width, and is also at least
  half a width farther from where the thread enters the cloth than the place where it took hold is. So a
  small slip sideways isn't drawing it out, and nor is pushing a fringe in. An arrow key's last step is
  cut short, so that it reaches the edge. Fingers that are far from the cloth still wind wherever they
  are, as below.
- **Small windows have room.** From 320x568 or 568x320 up, a fresh blanket's threads are at least
  7 pixels wide, and no label covers its fringe or the invitation. Every control, the count and the
  gauge stay in view, and Mend has room beside six dyes. The keyboard's instructions show in the
  title's label, and under 1040 pixels wide they take the heading's place.
- **The blanket turns with a phone.** It's shown a quarter turn clockwise whenever that makes its
  threads at least a quarter wider, along with its ball and the things under it. It's never mirrored,
  and the arrows keep to the screen's directions. A fresh blanket is never turned.
- **The picture outlasts a restart of the browser's graphics.** Within a second of a lost canvas coming
  back, the whole picture is back, with no input. The blanket, the ball, the tool and the hand stay as
  they were.

### Where the brief was silent

- Only the stretch that the hand has added counts as a pull. The fingers wind yarn in when they're
  15 widths from where it enters the cloth, and have moved 2 since they took hold.
- A thread that nothing crosses any more is free, so the last weft takes all of the warps with it.
- The panel lists dyes in the order of the table in `plaid.stet`, so that they don't change places. A
  dye has run out when it has neither wefts nor warps left, and coming back doesn't choose it again.
- Distances to a row and a column that are within a fiftieth of a width are a tie.
- Yarn past a thread's last crossing is loose. So a new thread stays on the ball if you let go before
  its first, and an end is too short if it can't reach anything to cross.
- The reason why a press did nothing stays in the panel until the next press, a choice of tool or dye,
  or pointing at another run. So does whatever Mend has to say. Holding M down counts as one press.
- Smoothing doesn't put back a thread, a loop or the twist in a frayed end.
- Crossings and loose yarn are simulated, but a fold's height is worked out from how much the cloth is
  squeezed there. Loose yarn doesn't tangle.

## Limits

- The page needs WebAssembly, and is empty without it.
- In high contrast, the gauge's bar of pull and the dyes that aren't chosen are blank.
- Letting go of the left mouse button doesn't let go while the right one is down.
- A phone that's zoomed in on the panel is hard to zoom out again.
- A swatch discards the blanket without asking.
- A screen reader isn't told which threads are marked.

## Finding your way round `site/src`

| | |
|-|-|
| The rules, in whole numbers | `plaid`, `thread`, `weave`, `spacing` |
| How the cloth and the yarn move | `blanket`, `drape`, `folds`, `surface`, `strand`, `ball` |
| What the hand does | `picnic`, `tool`, `picking`, `pinch`, `gather`, `fraying`, `parting`, `runs`, `needle`, `mending` |
| Drawing | `stitches`, `loose_yarn`, `fibers` and `ball_yarn` cut it into the pieces that `yarn` describes, and `raster` stamps them, as Wasm. `stage`, `camera`, `brush` and `paint_*` have the canvases |
| The page | `app`, `session`, `pointer`, `keyboard`, `toolbar`, `shelf`, `gauge`, `readout`, `darn_panel`, `sound`, `speaker` |

`scenes.tests` has blankets that have been played with, for tests that need no page, and
`helpers.tests` has what the page tests share. `edge.tests`, `layout.tests` and `turning.tests` try
the window's first three rules on the page, and the script `test/lost_canvases.py` tries the fourth.
`loops.tests` watches loops in every tick. `darn_panel.tests` darns and mends on the page, and
`darning_model.tests` has the model.

The page uses Stet's look, icons, tooltips and shortcuts. It leaves extra/gestures, which pans and
zooms, since a drag here always belongs to the hand, and extra/undo, since a pulled thread is meant
to stay pulled until it's darned.
