# Reviews

## 2027-01-09, at 8c8b0ad

Three bugs, none of which loses saved work or gives a wrong mark. No proved rule failed.

I drove the built page in Chromium with a mouse, keys and emulated touch, from 320 to 1366 px wide.
I tried a whole lesson, reloads, two tabs, going Back to the page, full storage, a damaged save, keys
behind dialogs, held keys and double presses. For 24 random starts on both kinds of ewe, the probe
and the count of swept cells matched a separate model. A wild drag and Look kept off the wool, and
moved at most one step a frame. Look found every lamb in 500 flocks of each kind, and the model's
labels found room in 30,000 views.

Places are in millimetres, across and then along.

### Bugs, worst first

1. **After a tilted start, Morag's advice on a clipped ewe can't finish the sweep.**
   - Input: on Peigi, set 16 cm and a tilt of 20°, slide to (−45, 0), press "Start here", and call
     her. On Kirsty, do as Morag says: slide up both sides, then round the belly's edge and up its
     middle.
   - Right: advice that can be followed. At that tilt, no slide reaches the deep cells by the udder,
     so she should speak of the tilt, as she does of the depth, and of a hill ewe's turn.
   - Seen: the sweep sticks at 89%, and she still says "Slide up one side and down the other, until
     every square is green." Empty earns 72. Every later ewe begins with that tilt. The ticket's own
     start of case 3, (30, 60) at 18 cm, 20° and 15°, sticks at 97% and earns 74.

2. **The second half of a double click or tap moves the probe, even on a ewe he hasn't seen yet.**
   - Input: on a touch screen of 390 by 750, keep a start of (−45, 0) at 16 cm and finish the lesson.
     Scroll just far enough to see "Scan a hill flock", and double-tap its middle.
   - Right: what one tap does. She's at his start with 5% swept, and a reload asks nothing, since he
     hasn't touched her.
   - Seen: the probe slides off to (105, 89), over a third of her is swept, and a reload asks.
   - Also: with a mouse at 1366 by 800, a double click 14 px below that button's middle leaves the
     new ewe tilted to −61°. On that phone, freeze Peigi, scroll just far enough to tap Empty, and
     double-tap "Keep scanning": the frozen image is lost, the probe goes to (105, 43), and 4% becomes
     13%. It happens when the belly or a slider comes up under the pointer. His saved start and his
     tags never changed.

3. **Hidden spots at the image's far edge are bright.**
   - Input: the ticket's case 6. That's hill flock 133113's first ewe, at (−45, 45) and 20 cm.
   - Right: darkness all the way down behind the gas. README.md says that a hidden spot is dark, and
     SPEC.md that every image is a slice of the anatomy, which has nothing bright there.
   - Seen: a bright line runs right across the foot of the shadow. Down the middle of the canvas, the
     green is 2 to 5 as far as row 404, and then 29, 103 and 176. An earlier closing note mentions
     this rim, which other images have too, but README.md doesn't.

### For the owner to decide

I tried each of these. They look deliberate, but could hurt a student.

- **"Each ewe will start here." isn't always so.** Press it at (30, 180) in a clipped lesson's last
  debrief, and choose a hill flock. She begins at (30, 90), and nothing says why. Should it?
- **Peigi's opening words take the old start for granted.** Press "Start here" at (0, 120) and
  16 cm, and reload. The one black pool on the screen is fluid in the womb, and Morag says "The black
  pool by her udder is only her bladder." Should she say that only when the bladder shows?
- **A call in one tab throws away the other tab's scan of that ewe.** One with 93% swept and a tag
  went on to the next ewe without a word, though a reload would have asked. Should he be told?
- **A damaged lesson starts again in silence, and takes his best totals with it.** One mark of 101 in
  the save turned a best of 550 into 0. Should he be told, or keep the bests?
