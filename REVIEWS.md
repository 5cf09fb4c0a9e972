# Reviews

## 2027-01-09, at 726ede4

One small bug. No panic, lost yarn or break of the seven numbered rules turned up. Rows count from 1,
and the cases start on a fresh Hamper blanket at 1280x800 unless they say otherwise.

### What was tried

- In Chromium, on the development build, by mouse, touch and keyboard: Mend after lost rows, columns
  and a corner, from one remaining weft, with nothing left, and twice in a row. Pulls that end over
  the controls, a right click in a pull, and keys after the focused dye has gone. Holding still beside
  a parted gap, and counting notes with Sound off, on and off again. Windows up to 3840x2160,
  5120x330 and 330x3000.
- About 750 random gestures on the page, in three windows, mixed with Mend, turning and resizing down
  to a pixel. Nothing was logged, and the page kept answering.
- Without the page, 60 random sessions at real sizes. All 900 pulls that were held at the window's
  edge came out, the slowest in 3.5 seconds. The cloth always came to rest, and smoothed flat.
- Not tried: other browsers, a real phone, the released site, and listening.

### Bug

1. **Mend doesn't say that it used another dye, if some thread is also too short.**
   - Input: pull out rows 11 (gold) and 16 (scarlet). Pull the loop in row 21 up by about ten widths,
     until its grip reads 207 g, and let go. Darn row 11 with scarlet by hand. Press Mend. Then do as
     the panel says: pull out row 21, and press Mend again.
   - Right: the panel also says that another dye stands in, as it does when row 21 is left alone.
     README.md's "Mending" names both cases, and says that "the panel says what happened".
   - Seen: the first Mend makes row 16 gold, and says only "A thread is too short and has to be pulled
     out first." The second shows the usual hint, as after a full mend, and a third says "There's no
     run to mend." Row 16 is still gold, and the swap was never mentioned. The plain model in the
     tests expects the same, so they pass.

### For the owner to decide

README.md gives the first three as choices.

- **One tug at the loop stops Mend from finishing.** The invitation asks for that tug, and the loop's
  thread has no fringe to spare. After the pull above, the count reads 0 and Mend says that a thread
  is too short, but not which. Its run is three places long, and easy to miss. In random play, nearly
  every Mend ended with this message. Should Mend point to the threads, or take them out itself?
- **Mend can put a wrong dye in a row.** Darn offers scarlet first, so darning row 11 without picking
  a dye, as above, makes Mend fill row 16 with gold. Even when the panel says so, it names neither row.
- **One click on a swatch discards the blanket,** with no question and no way back, and so does a
  reload. That now includes a plaid that someone has darned by hand. The swatches are next to Sound.
- At 320x568, the "That was a blanket." label is 352 pixels wide, so both of its sides are off the
  screen. Its words still fit.
