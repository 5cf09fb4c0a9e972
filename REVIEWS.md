# Reviews

## 2027-01-09, at 726ede4

One small bug. No panic, lost yarn or break of the seven numbered rules turned up. Rows count from 1,
and the cases start on a fresh Hamper blanket at 1280x800 unless they say otherwise.

### What was tried

- In Chromium, on the development build, by mouse, touch and keyboard: Mend after lost rows, columns
  and a corner, from one remaining weft, with nothing left, and twice in a row. Pulls that end over
  the controls, a right click in a pull, and keys after the focused dye has gone. Holding still beside
  a parted gap, and counting notes with Sound off, on and off again. Windows up to 3840x2160,
  5120x330 and 330x3000.
- About 750 random gestures on the page, in three windows, mixed with Mend, turning and resizing down
  to a pixel. Nothing was logged, and the page kept answering.
- Without the page, 60 random sessions at real sizes. All 900 pulls that were held at the window's
  edge came out, the slowest in 3.5 seconds. The cloth always came to rest, and smoothed flat.
- Not tried: other browsers, a real phone, the released site, and listening.

### Bug

1. **Mend doesn't say that it used another dye, if some thread is also too short.**
   - Input: pull out rows 11 (gold) and 16 (scarlet). Pull the loop in row 21 up by about ten widths,
     until its grip reads 207 g, and let go. Darn row 11 with scarlet by hand. Press Mend. Then do as
     the panel says: pull out row 21, and press Mend again.
   - Right: the panel also says that another dye stands in, as it does when row 21 is left alone.
     README.md's "Mending" names both cases, and says that "the panel says what happened".
   - Seen: the first Mend makes row 16 gold, and says only "A thread is too short and has to be pulled
     out first." The second shows the usual hint, as after a full mend, and a third says "There's no
     run to mend." Row 16 is still gold, and the swap was never mentioned. The plain model in the
     tests expects the same, so they pass.

### For the owner to decide

README.md gives the first three as choices.

- **One tug at the loop stops Mend from finishing.** The invitation asks for that tug, and the loop's
  thread has no fringe to spare. After the pull above, the count reads 0 and Mend says that a thread
  is too short, but not which. Its run is three places long, and easy to miss. In random play, nearly
  every Mend ended with this message. Should Mend point to the threads, or take them out itself?
- **Mend can put a wrong dye in a row.** Darn offers scarlet first, so darning row 11 without picking
  a dye, as above, makes Mend fill row 16 with gold. Even when the panel says so, it names neither row.
- **One click on a swatch discards the blanket,** with no question and no way back, and so does a
  reload. That now includes a plaid that someone has darned by hand. The swatches are next to Sound.
- At 320x568, the "That was a blanket." label is 352 pixels wide, so both of its sides are off the
  screen. Its words still fit.

## 2027-01-09, second review, at 60ca601

Two bugs, both in what's shown. Neither changes the weave, and no panic or lost yarn turned up. The code
is the same as above, so that review's bug is still open. Rows and cases are as above too.

### What was tried

This review looked at what the first left out: the released site, the browser round the page, and how
things move from one frame to the next.

- The released site, served from a subfolder, in Chromium. Dark mode, high contrast, Caps Lock and
  other keyboard layouts, a pen, two mouse buttons at once, zooming and turning an emulated phone,
  leaving and coming Back, a restart of the browser's graphics, and no Wasm.
- A processor slowed four to six times. At 7 frames a second, a pull at the edge still took under
  7 seconds.
- About 180 pulls and six Mends in one sitting, over all four plaids, with Sound on. About 6,000 notes
  were started, nothing was logged, the heap stayed under 5 MB, and at rest the page asked for no frames.
- Without the page, 48 random sessions in four sizes and all four plaids, each followed by Mend and by
  README.md's advice for short threads and stand-in dyes. All 48 got every crossing and dye back.
- Not tried: other browsers, a real phone, a screen reader, and listening.

### Bugs

1. **The loop spins like a propeller when another thread is pulled.**
   - Input: take row 11 by its left fringe, drag it to the window's left edge, and hold until it's out.
     Watch the cream loop in row 21. Then darn row 11 by hand.
   - Right: nothing touches the loop, so it shifts with the cloth and otherwise lies there, as it does
     when row 6 or column 20 is pulled out.
   - Seen: it whirls anticlockwise round its root, five or six full turns, at about two a second. The
     darn sends it round nearly twice more. That happened in all four tries, and pulling row 16 or 30
     spins it too. Without the page, pulling any other row from 11 to 31 gave between four and ten
     turns. That's half of the wefts, and every fresh blanket has this loop. A single screenshot shows
     only a loop that points another way.
2. **If the browser's graphics restart, the blanket and the grass vanish.**
   - Input: pull out row 11, and wait until it's on the ball. Have Chromium lose and restore its
     canvases, as it may after a driver reset. I used the DevTools command `Browser.crashGpuProcess`.
   - Right: the picture comes back, since the blanket is still there, and SPEC.md says that the plaid is
     always drawn from the threads present.
   - Seen: ten seconds later the page is still white but for its labels, although all three canvases
     are restored. Pointing names threads that can't be seen. The cloth returns once something moves
     it, but on white, and the grass only came back with a resize. Someone who reloads to cure it loses
     the blanket.

### For the owner to decide

- **A small slip sideways takes a whole thread out on a phone.** At 390x800, hold row 6 near the tip of
  its left fringe, 17 pixels from the edge, and slide the finger 10 pixels up. It's out in 3 seconds.
  README.md asks for a thread to be drawn *out* by a width first. Should moving along the edge count?
- **Zooming in on a phone is hard to undo.** Two fingers on the panel zoom the page, but on the blanket
  they can neither zoom out nor pan, and in two tries of three they pulled a thread out. Dragging the
  panel down then left only a sliver of it to zoom out on.
- **Letting go of the left button doesn't let go while the right one is down.** Moving on to the edge
  then pulls the thread out.
- **In high contrast,** the gauge's bar of pull and the swatches of the dyes that aren't chosen are
  blank. The figures still show.
- **With Wasm turned off,** the page is empty and doesn't say why. README.md doesn't list it as a need.
