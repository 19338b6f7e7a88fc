# Reviews

Of the six bugs below, only the last is still there: an image that's frozen while a slider is held
goes live again. The questions for the owner are all still open.

## 2027-01-09, at 8c8b0ad

Three bugs, none of which loses saved work or gives a wrong mark. No proved rule failed.

I drove the built page in Chromium with a mouse, keys and emulated touch, from 320 to 1366 px wide.
I tried a whole lesson, reloads, two tabs, going Back to the page, full storage, a damaged save, keys
behind dialogs, held keys and double presses. For 24 random starts on both kinds of ewe, the probe
and the count of swept cells matched a separate model. A wild drag and Look kept off the wool, and
moved at most one step a frame. Look found every lamb in 500 flocks of each kind, and the model's
labels found room in 30,000 views.

Places are in millimetres, across and then along.

### Bugs, worst first

1. **After a tilted start, Morag's advice on a clipped ewe can't finish the sweep.**
   - Input: on Peigi, set 16 cm and a tilt of 20°, slide to (−45, 0), press "Start here", and call
     her. On Kirsty, do as Morag says: slide up both sides, then round the belly's edge and up its
     middle.
   - Right: advice that can be followed. At that tilt, no slide reaches the deep cells by the udder,
     so she should speak of the tilt, as she does of the depth, and of a hill ewe's turn.
   - Seen: the sweep sticks at 89%, and she still says "Slide up one side and down the other, until
     every square is green." Empty earns 72. Every later ewe begins with that tilt. The ticket's own
     start of case 3, (30, 60) at 18 cm, 20° and 15°, sticks at 97% and earns 74.

2. **The second half of a double click or tap moves the probe, even on a ewe he hasn't seen yet.**
   - Input: on a touch screen of 390 by 750, keep a start of (−45, 0) at 16 cm and finish the lesson.
     Scroll just far enough to see "Scan a hill flock", and double-tap its middle.
   - Right: what one tap does. She's at his start with 5% swept, and a reload asks nothing, since he
     hasn't touched her.
   - Seen: the probe slides off to (105, 89), over a third of her is swept, and a reload asks.
   - Also: with a mouse at 1366 by 800, a double click 14 px below that button's middle leaves the
     new ewe tilted to −61°. On that phone, freeze Peigi, scroll just far enough to tap Empty, and
     double-tap "Keep scanning": the frozen image is lost, the probe goes to (105, 43), and 4% becomes
     13%. It happens when the belly or a slider comes up under the pointer. His saved start and his
     tags never changed.

3. **Hidden spots at the image's far edge are bright.**
   - Input: the ticket's case 6. That's hill flock 133113's first ewe, at (−45, 45) and 20 cm.
   - Right: darkness all the way down behind the gas. README.md says that a hidden spot is dark, and
     SPEC.md that every image is a slice of the anatomy, which has nothing bright there.
   - Seen: a bright line runs right across the foot of the shadow. Down the middle of the canvas, the
     green is 2 to 5 as far as row 404, and then 29, 103 and 176. An earlier closing note mentions
     this rim, which other images have too, but README.md doesn't.

### For the owner to decide

I tried each of these. They look deliberate, but could hurt a student.

- **"Each ewe will start here." isn't always so.** Press it at (30, 180) in a clipped lesson's last
  debrief, and choose a hill flock. She begins at (30, 90), and nothing says why. Should it?
- **Peigi's opening words take the old start for granted.** Press "Start here" at (0, 120) and
  16 cm, and reload. The one black pool on the screen is fluid in the womb, and Morag says "The black
  pool by her udder is only her bladder." Should she say that only when the bladder shows?
- **A call in one tab throws away the other tab's scan of that ewe.** One with 93% swept and a tag
  went on to the next ewe without a word, though a reload would have asked. Should he be told?
- **A damaged lesson starts again in silence, and takes his best totals with it.** One mark of 101 in
  the save turned a best of 550 into 0. Should he be told, or keep the bests?

## 2027-01-09, again, at 7e7cc56

Three more bugs. None loses saved work or breaks a rule of the marks, and no proved rule failed. The
code hasn't changed since the review above, so its bugs still stand.

I drove the released page in Chromium, looking where that review didn't: short windows, phones on
their sides, freezing while a slider is held, and other ways to follow Morag on a hill ewe. These
were sound:

- Blocked storage, of which the page warns, a site in a subfolder, dark mode, sorting the summary,
  and a new flock that's begun in one tab while another is in its last debrief.
- Double presses on Remove and "Finish the lesson", and Enter held on Remove or a call.
- 8,400 images over seven ewes, with no lamb coloured in early and under 7 MB of script heap. With
  the processor slowed sixfold, a slide still drew an image for each step.
- At 900 pixels on the edges of Peigi's lambs, in three window sizes, the colour matched the name
  under the pointer. In 8,970 sets of twins and triplets, I found no two lambs within 2 mm.
- A search of a separate model, for tags and a fan that leave the labels no room, found none.

### Bugs, worst first

1. **On a small phone that's on its side, he can't see the image while he drags the probe.**
   - Input: on a touch screen of 667 by 375, set Kirsty's depth to 16 cm. Scroll just far enough to
     reach the probe, and drag it up one side and down the other.
   - Right: the image and the probe are in view together, as they are at 375 by 553 and 844 by 340.
     The lesson is to watch one while sliding the other, and README.md has the probe wait even for a
     dialog that covers the screen.
   - Seen: the whole image is over 100 px above the window throughout. The sweep reaches 100%, Empty
     earns 100, and Morag says "you looked everywhere". No scrolling shows both the image and the
     probe at (0, 0).
   - Also: 640 by 360 is as bad. In half of a laptop's screen, 683 by 650, at most the bottom 44% of
     the image shows with the probe at (0, 0).

2. **Morag's advice on a hill ewe can't finish the sweep if he keeps to the region's sides.**
   - Input: on hill flock 133113's first ewe, set 20 cm, and slide up the dashed line at −90 to the
     wool. Do as she says: tilt to 70° and back at (−90, 90), and then at (90, 90). Do it twice more.
   - Right: advice that adds something. Doing it again can't, so she should send him nearer the
     middle, or to the squares that are left, as she does when he tilts at ±45 or ±75.
   - Seen: the sweep sticks at 86%, and she repeats "Tilt forward to 70° and back, on one side of her
     and then on the other." After sliding round the bare skin and down its middle too, it's 99%, her
     words are the same, and Empty earns 74. Unlike the first bug of the review above, it needs no
     saved start.

3. **An image that's frozen while a slider is held goes live again at the least tremor.**
   - Input: at 1366 by 800, drag Tilt to 14° with the mouse. Press F while still holding it, and move
     one pixel to the right while letting go.
   - Right: it stays frozen at 14°. Freezing in the middle of a drag on the belly lets go of the
     probe for just this reason, and on a hill ewe it's the Tilt slider that he scans with.
   - Seen: FROZEN at 14°, and then LIVE at 15°. Turn does the same.

### For the owner to decide

- **The arrows don't always move the crosshair on a frozen image, though the sheet of keys says so.**
  Set Depth to 16 cm with the arrows, press T to freeze, and press Down. The slider still has the
  focus, so the image goes live at 15 cm. Should freezing give the arrows to the crosshair?
- **On a phone, the debrief opens with its model out of sight.** At 390 by 750 or 390 by 664, a call
  leaves the whole model above the window and "Next ewe" in view, and nothing points to it. It's the
  same at 960 by 650. He could finish a lesson without seeing the volume that he swept. At 844 by
  340, Look also shows its lamb on an image that's above the window. Should they scroll into view?
