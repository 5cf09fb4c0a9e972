# Pull a Blanket Thread

This is a plaid picnic blanket that nobody minds losing, for people who pick at loose threads. Pinch a
thread and pull, and the cloth puckers until the thread slides out and is wound onto a ball of yarn.
You can darn that yarn back in where you like, to mend the blanket or to make a plaid of your own.

It's a web page on a 2D canvas, written in Stet. Stet's pages are experimental, and this one has been
tried only in Chromium.

## Starting it

You need Stet, and Node 22.15 or later. Run this in the project's folder, and then open
http://127.0.0.1:8080 in a browser.

    stet run --watch

## A few words

- A **warp** is a thread that runs down the blanket, in a column, and a **weft** runs across it, in a
  row. Each has one **dye**, which is its color.
- At a **crossing**, a warp and a weft meet, and one passes over the other. A thread's **grip** is how
  hard all of its crossings hold it, in grams.
- A **width** is the width of one thread, and distances on the blanket are measured in widths.
- The **fringe** is the yarn that hangs out at the blanket's edges. Any yarn past a thread's last
  crossing is a **loose end**, and yarn that has been drawn up between two crossings is a **loop**.
- A **run** is an empty stretch of a row or a column, with something in it to cross. It looks pale. To
  **darn** is to weave yarn back into a run.
- The **panel** is beside the tools, at the bottom. While you point at a thread or hold one, it shows
  the **gauge**, which sets your pull against that thread's grip. The **count** of threads that are out
  is by the title.

## A first pull

A blanket is woven to fit its window, and these figures are for a page of 1280x800 pixels. In another
size the steps are the same, but the figures and the stripes may differ.

1. Open the page. The count reads "0 of 114 threads pulled out", and the tool is Pinch.
2. In the left fringe, point at the second gold thread from the top. The gauge reads "Gold weft",
   "Pinch and pull" and "Grip 216 g, from 72 crossings".
3. Press the mouse button, and keep it down. The gauge reads "Slack" and "Pull 0 g".
4. Drag about five widths to the left. The cloth puckers, and the gauge reads "Gathering", since your
   pull is still less than the grip.
5. Drag on to the window's left edge, and wait there. The gauge reads "Sliding", and then "Free" and
   "Grip 0 g, from 0 crossings". The count reads "1 of 114 threads pulled out".
6. Let go. The thread is wound onto a gold ball at the bottom right corner, and its row is a pale run.
7. Choose Darn. The panel says "Hold on a run to darn it with gold." Hold the button down on the run
   for three seconds. The ball goes, and the count is back to 0.
8. Choose Pinch, and point at the gold thread again. Its grip is back to 216 g.

## The controls

| Tool | Key | What it does |
|-|-|-|
| Pinch | 1 | It takes a thread by its fringe, or anywhere in the cloth. |
| Fray | 2 | It rubs the fringe into fluff, and works the edge of the weave loose. |
| Part | 3 | It pushes threads apart. A few things have been left on the grass underneath. |
| Smooth | 4 | It flattens puckers, closes gaps and straightens the fringe. It doesn't put back a thread, a loop or the twist in a frayed end. |
| Darn | 5 | It weaves yarn from the ball into a run. Its panel has the dyes, and Mend. |

A mouse, a pen or one finger works the hand. With the keyboard, Tab to the blanket and move with the
arrows, which go faster with Shift. Space or Enter presses or lets go, and Escape lets go. While a key
has the hand down, the mouse takes it over only by pressing. Darn's dyes and Mend are buttons, which Tab
reaches too.

The swatches at the top spread out a fresh blanket, which has one loop drawn out to invite a pull.
There's no undo, and nothing is saved.

## What's proved, and what's only tested

The sections below give the page's rules. Those that matter most have a note headed "Proved", which says
what `stet prove` shows for every input. **Everything else is only tested,** on chosen cases and in
random play.

The proofs are about *the weave*, which is the record of each thread's dye, and of which part of it is in
which crossing. They hold for the life of one blanket, and they all have two gaps.

- **They don't cover what you see or what you press.** That's the controls, which thread or run a press
  takes, the gauge and the panel, the painted pixels, and how the cloth, loose yarn and ball move.
- **They don't rule out a panic or a freeze.** The tests play at random to look for one.

## The rules

### The cloth

**Every crossing, old or darned, has the loom's over-or-under order.** A fold or a bunch of threads may
hide a crossing, or even cover it with its own under thread. Once the cloth is smoothed flat, the right
thread shows there again.

- Proved: a fresh blanket has all of its crossings, even with its loop drawn out, and none of its threads
  passes over or under more than two in a row. Nothing turns a crossing over, and the drawing is told
  the loom's order at each one. Parting and fraying keep the crossings along each thread in order,
  though puckers and folds are added after that, and can still make two overlap on the screen.
- Only tested: the loom's three patterns, and that the top thread is the one that gets painted.

**The plaid is always drawn from the threads actually present.** A thread that nothing crosses any more
is free, so the last weft takes all of the warps with it.

- Proved: every row and column has one thread of the right length, in the cloth or free, which starts
  with the plaid's dye. A thread is free once nothing crosses it. A stitch is drawn only where its thread
  is, and in a color that's worked out from that thread's dye. So is the bare yarn across a parted gap,
  which is never drawn where that yarn is out in a loop.
- Only tested: the stripes and colors themselves, that every stitch is drawn and in the right place,
  that yarn in the fingers isn't drawn twice, and that the picture keeps up with each change.

**Yarn is never made, lost or dyed.** For each dye, the wefts in the cloth, lying free and on the ball
add up to what the fresh blanket had, and so do the warps.

- Proved: those totals never change, and nor does the dye of a thread that's in the cloth. No part of
  such a thread is ever on the ball.
- Only tested: the numbers in the panel, and the ball's size and the dyes that it shows.

Crossings and loose yarn are simulated, but a fold's height is worked out from how much the cloth is
squeezed there.

### Pulling

**A thread slides only when the pull beats the combined grip of the crossings that still hold it.** Each
crossing grips with 3 g, and only the stretch that the hand has added counts as a pull. A loop has to
beat the crossings on both of its sides together. Parting and fraying needn't beat a grip, since they
draw no yarn out.

- Proved: a pinched thread slides exactly when the pull is more than its grip. No other thread slides
  with it, and no crossing of two others is lost. Its end leaves a crossing only when that side has no
  slack left. Taking hold and keeping perfectly still never slides it, even at the window's edge. Apart
  from drawing out a fresh blanket's loop, only the hand's pull and darning change the weave. So fraying,
  parting, smoothing, letting go and resizing never do.
- Only tested: how a hand's movement turns into grams, the figure of 3 g, and which side of a loop gives
  first.

**Far from the cloth, the fingers wind the yarn in,** so a pull that's held there takes the thread right
out. They do that anywhere in the window, when they're 15 widths from where the thread enters the cloth
and have moved 2 since they took hold.

**At the window's edge, a pull goes on.** Once a hand has drawn a thread out, it keeps pulling while it's
within 20 pixels of the edge or beyond it. The gauge climbs, the cloth gathers, and the thread is out
within ten seconds. Leaving those 20 pixels stops it, and so does letting go, or going back to where the
hand took hold. An arrow key's last step is cut short, so that it reaches the edge.

A thread counts as drawn out once the hand has moved a width, and is also at least half a width farther
from where the thread enters the cloth than the place where it took hold is. So a small slip sideways
isn't drawing it out, and nor is pushing a fringe in.

### Loops and loose ends

- **A loop that nobody holds never swings round by itself.** It shifts with the cloth, and otherwise lies
  as it was left. While other threads are pulled, darned or mended, or the cloth is parted or smoothed,
  it keeps its rough shape and stays within a quarter turn of where it pointed.
- **A loop in the fingers follows them.** When it's let go it springs back to its own length, and points
  the way that it was drawn. If its thread is pulled somewhere else, it shrinks toward its root.
- **Loops and ends stand out from the cloth,** even on their own color. They have a rim, which is pale
  round a dark dye and dark round a pale one. A fringe has none, unless it's held, drawn out longer or
  laid on the cloth.
- **Loose yarn doesn't tangle.**

### Darning

**Darning never slides a thread through a crossing, and never removes one.** It's the only thing that
makes a crossing, puts a thread back or changes which dye a row or a column has. Mend counts as darning,
here and in the other rules.

- Proved: all of that, by hand and by Mend, and that neither darns unless Darn is the tool. While it is,
  every free thread is wholly on the ball.
- Only tested: that the needle weaves what it should, as the rest of this section says. A plain model of
  these rules is compared with random pulls and darns.

**Choosing Darn puts every free thread on the ball at once.** A weft from the ball fits any row, and a
warp any column. The ball shrinks as it's used, shows only dyes that it still has, and goes when it's
empty.

**The panel offers each dye that's on the ball,** with its numbers of wefts and warps. They're in the
order of the table in `plaid.stet`, so that they don't change places. The first is chosen until you pick
another, and again once yours has run out. A dye has run out when it has neither wefts nor warps left,
and coming back doesn't choose it again.

**Pointing highlights the nearest run within a width and a half,** and a press takes it. If a row and a
column are as near as each other, to within a fiftieth of a width, it takes the row.

**The needle weaves along that run at 30 places a second** while the hand stays down, wherever the hand
moves. Letting go stops it, and leaves the rest hanging as a loose end.

- In a wholly empty row or column, it starts from the end nearer the hand. At its first crossing it takes
  an unfrayed thread of the chosen dye off the ball, and the count drops. If you let go before that, the
  thread stays on the ball. The finished thread lies as the loom's did, fringe and all, and is like any
  other.
- Where a thread is still partly in, it carries on with that thread's own loose end on the run's side, as
  far as that reaches, whichever dye is chosen.
- It passes over places where the crossing thread is missing. But if that thread's last crossing is in
  the very next place, with a loose end on this side, it weaves that end in too. So a lost edge can be
  rebuilt, a row at a time.

**A press that can do nothing changes nothing,** and the panel says why. Either there's no run here, or
the ball has no such weft or warp, or the thread is too short and has to be pulled out first. It's too
short if its end can't reach anything to cross. That message, or one from Mend, stays until the next
press, a choice of tool or dye, or pointing at another run.

### Mending

Mend is in Darn's panel, even with no ball. The key M does the same, and holding it down counts as one
press. With any other tool, M does nothing.

**One press darns every run,** and then each run that this has made, so a lost edge or corner is rebuilt
however deep it is. If the needle is at work, the hand lets go first. A second press, straight after the
first, changes nothing in the blanket. Nor does a press when there's no run anywhere, and then the panel
says "There's no run to mend."

- Proved: Mend lets go, and stops only when it finds no place left to darn. If it finds none to begin
  with, the press leaves the blanket exactly as it was.
- Only tested: that Mend finishes, that it finds every place that it should, and so that the checks come
  back.

**A wholly empty row or column gets the dye that the fresh blanket had there,** whichever is chosen. A
thread that's partly in is finished with its own loose end, and keeps its dye. Each lies as if it had
been darned by hand, and is like any other.

**Mend doesn't smooth.** Puckers, gaps, loops, frayed ends and finished darns stay as they are, though
the cloth shifts a little as the new threads tie it together. A fringe that's woven in at a lost edge
keeps its shape, even if that's untidy.

**The panel tells of every way in which a press fell short.** There are two cases in which the checks
can't all come back without breaking a rule above, and then the rule wins. One press may meet both. The
message can be read in full in the smallest windows, beside any dyes that are left.

- A dye may have been darned in somewhere else, and Mend can't dye yarn or take a darn out. So once a dye
  has run out, its rows or columns get yarn that no other empty one is waiting for. To get the plaid
  back, pull out the threads that are out of place, and press Mend again.
- A thread may have been drawn partway out, so that it's too short, and Mend can't slide it back. It's
  woven in as far as it reaches, and the rest of its run stays. So does any part of a lost edge that this
  leaves with nothing to cross. Such a place isn't a run, so if only such places are left, the panel says
  that some threads are too short to rebuild the edge. Pull the short threads out, and press Mend again.

**Mend marks exactly the threads that it leaves with a run,** and its message refers to the mark. That's
a bright blue outline along the whole thread, which leaves its dye showing and moves with the cloth. It
lasts through changes of tool and window, until that thread is next pinched or comes free. Each Mend
marks afresh, and a fresh blanket has no marks.

- Proved: which threads have a mark, and when each mark goes. Nothing but Mend adds one.
- Only tested: what the panel says, and that marks are painted in the right place. The proof shares
  Mend's idea of what there is to cross, and the plain model checks that.

### Sound

**No sound plays while Sound is off.**

- Proved: the page sends its speaker a note only while Sound is on.
- Only tested: that it does send notes then, and asks to cut off one that's still fading. Nobody has
  listened.

### The window

- **Small windows have room.** From 320x568 or 568x320 up, a fresh blanket's threads are at least
  7 pixels wide, and no label covers its fringe or the invitation. Every control, the count and the
  gauge stay in view, and Mend has room beside six dyes. The keyboard's instructions show in the
  title's label, and under 1040 pixels wide they take the heading's place.
- **The blanket turns with a phone.** It's shown a quarter turn clockwise whenever that makes its
  threads at least a quarter wider, along with its ball and the things under it. It's never mirrored,
  and the arrows keep to the screen's directions. A fresh blanket is never turned.
- **The picture outlasts a restart of the browser's graphics.** Within a second of a lost canvas coming
  back, the whole picture is back, with no input. The blanket, the ball, the tool and the hand stay as
  they were.

## Limits

- The page needs WebAssembly, and is empty without it.
- In high contrast, the gauge's bar of pull and the dyes that aren't chosen are blank.
- Letting go of the left mouse button doesn't let go while the right one is down.
- A phone that's zoomed in on the panel is hard to zoom out again.
- A swatch discards the blanket without asking.
- A screen reader isn't told which threads are marked.

## Working on it

    stet test              # needs Chromium too
    stet test --scripts    # also runs test/lost_canvases.py, which needs Python 3.10
    stet prove
    stet release           # writes the site to site/dist

The program is in `site/src`. The proofs start in `weave`, and are carried up through `blanket` and
`picnic` to the hand.

| Subject | Files that end in `.stet` |
|-|-|
| The rules, in whole numbers | `plaid`, `thread`, `weave`, `spacing` |
| How the cloth and the yarn move | `blanket`, `drape`, `folds`, `surface`, `strand`, `loops`, `ball` |
| The hand and its tools | `picnic`, `tool`, `fraying`, `parting` |
| Pulling | `picking`, `pinch`, `leg`, `gather`, `winding` far from the cloth, and `hauling` at the window's edge |
| Darning | `runs`, `needle`, `mending`, and `notice` for the panel's words |
| Drawing | `stitches`, `loose_yarn`, `fibers` and `ball_yarn` cut it into the pieces that `yarn` describes, and `raster` stamps them, as Wasm. `stage`, `camera`, `brush` and `paint_*` have the canvases |
| The page | `app`, `session`, `pointer`, `keyboard`, `toolbar`, `shelf`, `gauge`, `readout`, `darn_panel`, `sound`, `speaker` |
| Arithmetic | `vector`, `noise` |

A module's own tests are beside it, under the same name. These are the others.

| Subject | Files that end in `.tests` |
|-|-|
| What the page tests share | `grid` turns a place into a pixel, `helpers` does things to the page, and `readings` reads it back |
| What the tests without a page share | `scenes` |
| The walk-through above | `first_pull` |
| Darning and Mend | `darn`, `mend` and `marks` are on the page, and `darning_model` has the plain model |
| The window | `edge`, `layout`, `turning` |

A test that finds its places through `grid` counts rows and columns from 1, as a person would. The code
counts from 0, and so do the tests that use its ids and coordinates.

The page uses Stet's look, icons, tooltips and shortcuts. It leaves extra/gestures, which pans and zooms,
since a drag here always belongs to the hand. It also leaves extra/undo, since a pulled thread is meant
to stay pulled until it's darned.
