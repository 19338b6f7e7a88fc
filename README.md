# Scanning Ewes for Lambs

This web page lets a student practise scanning ewes for pregnancy. He slides a simulated ultrasound
probe over a ewe, and counts her lambs from thin, grainy slices, without missing one or counting one
twice. Morag, a vet, has six ewes to teach him on before her ferry comes.

## Scan your first ewe

Run this in the project's folder, and open http://127.0.0.1:8080 in a browser that hasn't used the
page before, or in a private window.

    stet run --watch

The first ewe is Peigi. She lies on her back, with the probe just in front of her udder.

1. Drag the probe slowly up the middle of her belly, until Morag says "There's a lamb."
2. Click the image to freeze it. Then click the orange lamb to tag it.
3. Drag the probe on up until Morag says so again. Freeze the image, and tag the blue lamb.
4. Set Depth to 16 cm. Drag the probe up the whole of one side of the dashed box and down the other,
   halfway between its middle and its edge. "Region swept" reaches 100%.
5. Press Twins. The debrief says "She has twins", and gives you 100 / 100.

Press `?` at any time during a scan to see the keys.

## Running and checking it

The page is written in Stet, and has no server. It needs Stet and node to build, and its page tests
need Chromium.

    stet release                      # writes a static site to site/dist
    stet prove --thorough             # checks the proofs
    stet test --thorough --scripts    # runs the tests, which takes about five minutes

Stet's pages are experimental, and this one has only been tried in Chromium. The anatomy is
simplified, so the page teaches sweeping and counting, and is no substitute for real ewes.

## The rules

Places are in millimetres, across the ewe from her midline and then along her from her udder.

### A lesson

A lesson is one flock of six ewes. The first flock is clipped, and each lesson's summary offers a
hill flock or a clipped one. A flock's later ewes are fatter, with smaller lambs that lie closer
together. Every flock needs all four calls, even though that sometimes gives the last ewe away. Only
the very first ewe, Peigi, has her lambs coloured in before the call.

- **He sweeps** by dragging the probe, and sets its depth, tilt and turn under the screen. Two maps
  show how much of the region he has swept.
- **He tags** by clicking the image to freeze it, and then clicking a lamb. With the focus on the
  image, Enter or Space freezes it, and then tags at the crosshair. Each tag says "here is another
  lamb". There's room for six, and they can be removed.
- **He calls her** empty, single, twins or triplets. If some of the region is unswept, or his tags
  don't match the call, Morag asks first, and gives each reason in the one question.
- **The debrief** shows her lambs inside the volume that he swept, and which tags were the same
  animal. The probe still works, and Look takes it to a lamb.

### Marks

A ewe is marked out of 100, and her marks never go below 0.

- The right call earns 50.
- If she's pregnant, the other 50 are shared among her lambs, for tagging each one. She loses 20 if
  any of the region is unswept at the call, which the debrief shows on a line of its own. Calling
  her empty earns nothing at all.
- If she's empty, the other 50 are for sweeping the whole region, even if the call is wrong. A
  partial sweep earns at most 24 of them.
- Each repeat or stray tag costs 10.

### Hill flocks

A hill flock has the same levels, calls, region and marks as a clipped one, and full marks can
always be earned on it. It differs in these ways.

- **A hill ewe has her fleece on.** She's bare only from 0 to 90 mm along, and the probe never goes
  on her wool. It tilts to 70° either way, where a clipped ewe's stops at 30°. The drawings keep
  their scale, so a deep fan that leans far back runs off their edge.
- **She has pockets of gas.** The first two ewes have one, the next two have two, and the last two
  have three. Each is 30 to 40 mm across and 8 thick, and is centred 25 mm down, within 75 of the
  midline and 15 to 75 along. They don't overlap, so they can be counted, and they say nothing about
  her lambs.
- **Gas hides what's behind it.** A spot of the image is hidden if an earlier spot on its beam is in
  a pocket. It's dark, and sweeps nothing. A tag is still judged by what's at its spot, and one on a
  pocket is a stray.
- **Her debrief draws the pockets,** and Look finds a clear view of a lamb from the bare skin.

### Morag's advice

Whenever she sends him up a side, or to tilt on each side, she says where: halfway between the
midline and the dashed line. It's enough to judge that to within 10 mm.

- **On a clipped ewe** she asks for a depth of 16 cm or more. Then she asks for the tilt and the
  turn to be set to 0°, naming whichever is off, and only then for a straight pass along each side.
  Following her finishes the sweep from any start. Peigi gets this advice too, once both her lambs
  are tagged.
- **On a hill ewe** she asks for a depth of 20 cm, and for a tilt forward at the edge of the wool.
  That sweeps all of the region that's more than 105 mm along. Once tilting forward would add no
  more, she sends him to the squares that are left. While gas hides an unswept cell in the live
  image, she says to look under it from one side. He has to find his own way to those squares, and
  round the gas.

### Where each ewe starts

A ewe begins with the probe at (0, 0) and 12 cm deep, until the student presses **Start here**. That
keeps the place, depth, tilt and turn of the image that's on the screen as his start, whether it's
live or frozen, before the call or in the debrief. It changes nothing about the ewe in the cradle.

- **Every ewe after that** begins live at his start, with just her own first image swept. So does
  one who begins again after a reload. She isn't half scanned until he tags her or sweeps more.
- **A start that a ewe doesn't allow** is stopped at her limit: the edge of a hill ewe's wool, or a
  clipped ewe's 30° of tilt. His start stays as it was, for the next ewe who does allow it.
- **Only a press changes his start.** It's saved apart from the lesson, so it outlasts reloads, new
  flocks and a lesson that can't be read. All his tabs share it. If it can't be read itself, ewes
  begin as if he had never pressed the button.
- **"Each ewe will start here."** shows from the press until the probe next moves, the next ewe
  comes in, or another tab keeps a different start. If the probe is still gliding at the press, it's
  that moment's image that's kept, and the probe carries on.

### What's saved

Calls and their marks are saved in the browser, with a best total for each kind of flock. A saved
mark is never worked out again. A lesson that was saved before there were kinds is clipped, as is
its best, and one that can't be read starts again. A debrief doesn't outlast a reload. Nor does a
ewe that's half scanned, so the browser asks first.

### Double presses

A double click or a double tap on the image or on a button leaves the probe, the image, the tags and
the sweep as one press does, even on Freeze. Its second half does nothing to whatever has just come
up under the pointer. Any other press counts as usual, and both halves turn the model when they're
on "Turn the model". What makes a press a second half depends on where the first was.

| The first press was on | With a mouse, the second is | With a finger, the second is |
|-|-|-|
| A button, or a dialog's backdrop | Within 500 ms and 10 px | Within 500 ms and 40 px |
| The image | A double click, as the browser counts them | Within 350 ms and 24 px |

Freeze also goes by the browser's count for a mouse. A second half that lands on another button is
left to Stet's own guard, whose reach is shorter.

### The layout

In any window of at least 560 by 320, or 360 by 550, the whole image can be in view together with
every place that the probe can go, before the call and after it. The image is at least 300 px wide
there, and nothing scrolls sideways. Pins that are close lean apart so that each number can be read,
and the model's "udder" and "head" keep clear of the volume and the fan.

## Known limits

These stay as they were built.

- An image that's frozen while a slider is held goes live if the mouse moves, and a slider with the
  focus keeps the arrows on a frozen image.
- In a small window, the debrief can open with its model out of sight, and Look's image can be out
  of sight too.
- A call in one tab drops another tab's scan of that ewe, and a damaged lesson loses the best
  totals. Both happen without a word.
- If Peigi begins far up her belly, Morag still speaks of the bladder.

## What's proved, and what's only tested

A proof holds for every input, while a test tries only some. The proofs are about the rules behind
the page. That the page hands them the right ewe, probe and click, and then draws, says and saves
what they answer, is only tested, except where a line below says more. Proofs about the page itself
rely on Stet's experimental model of a page.

**Every image is a slice of the same hidden anatomy.** A slice is a fan of 192 by 208 points, called
spots.
- Proved: every spot holds what the anatomy has at its place, and nothing that's done to a ewe
  changes her anatomy. An image is painted from the same slice that judges its tags. A pixel has a
  lamb's colour just when the lambs are coloured in and a tag at its spot would be on that lamb. An
  image shows no slice but the one that it's given.
- Only tested: that the spots make a flat fan where the probe is, which spot each pixel shows, and
  that the whole fan is painted. So is how bright each spot is, which gives the grain, the dark
  fluid and the shadows. A pocket's shadow is dark right to the far edge, and no image has a rim
  that the anatomy doesn't.

**Each tag is matched to one lamb or to none, and repeats are identified exactly.**
- Proved: a tag is judged by just what the slice had at its spot, so there's no margin round a lamb.
  It's a repeat exactly when an earlier tag is on the same lamb, and it then names the first such
  tag. No lamb is counted twice, and no tag can be on a lamb that the right call leaves out.
- Proved: asking for a tag makes one exactly when the image is frozen, the ewe hasn't been called,
  there's room, and no tag on that image is within two spots. It stays until it's removed, and
  removing it takes no other.
- Proved: the spaces that are set aside for her lambs are apart, and inside the region.
- Only tested: that each lamb in the right call is really there, as one animal, and inside its own
  space. So is that a held key makes or removes no tag that one press wouldn't.

**An empty call earns full credit only after the required region has been swept.** The region is a
box of 1,344 cells, each 15 mm across. A cell is swept once any spot of a slice has been in it, even
in a lamb's shadow, but not if gas hid that spot. Spots are up to 2.2 mm apart, so a fan can graze a
cell between them.
- Proved: an empty call gets 100 only if she's empty and every cell is swept, and gets under 75
  while any is left.
- Proved: until the call, each slice sweeps exactly those cells, and nothing else sweeps any. Going
  back to a tag's image sweeps nothing new. The percentage is rounded down, so it says 100% only
  when every cell is swept.
- Proved: a gliding probe takes at most one small step for each frame.
- Only tested: that nothing else makes the probe jump, that it waits while a dialog covers the
  screen, and that each slice that's swept is really drawn. So is that a fan which gets 1.3 mm into
  a cell has a spot there.
- Only tested: that a full sweep can't miss a lamb. Every lamb fills a whole cell, and no shadow of
  the ewe's rumen or pelvis falls on the region.

**A hill ewe is scanned from her bare skin, and can always earn 100.**
- Proved: on a hill ewe the probe is never more than 90 mm along, before the call or after it, and
  on a clipped one it never tilts past 30°. Apart from that it goes just where it's put.
- Proved: whatever is inside one of her pockets is gas.
- Proved: the check for gas in the way is true exactly when, before the call, gas hides a spot of
  the live image in an unswept cell. That Morag then speaks of it is only tested.
- Checked each time Look is pressed: its view of a hill ewe is from the bare skin, and has at least
  one spot of the lamb's trunk that isn't hidden. That it always finds such a view is only tested.
- Only tested: that she can earn 100. One test shows that no three pockets can hide any cell from
  all of the bare skin, and another plays generated ewes to 100.
- Only tested: the pockets' number, shape and look, that they say nothing about her lambs, and that
  her gut has no other gas.

**Each ewe begins at his start, which only he changes.**
- Proved: a ewe who's given a start begins there, as far as her kind allows. Her image is live, she
  has no tags, and she has swept exactly what that first image shows. A start reads back the same
  from the text that it's saved as.
- Proved: keeping a start doesn't itself tag, freeze, sweep, call or replace the ewe in the cradle.
  That it doesn't set her probe gliding, or change a saved mark, is only tested.
- Only tested: that the button keeps the image that's on the screen, that each ewe is given that
  start, and that nothing else changes it. So are the message, and that a reload doesn't ask about a
  ewe he hasn't touched.

**The marks are fair.**
- Proved: every mark is as given above, rounded down and never below 0. A ewe earns 100 exactly when
  the call is right, the whole region is swept, every lamb is tagged, and no tag is a repeat or a
  stray. A wrong call earns at most 50, and any call on a partial sweep at most 80. The call, the
  tags and the sweep can't change after the call.
- Proved: Morag has a question exactly when the sweep is under 100% or the number of tags doesn't
  match the call. It's made from just the call, that percentage and that number.
- Proved: her ordinary advice depends only on what the student can see: the kind of ewe, the probe,
  the tags, the sweep and whether the image is frozen.
- Only tested: how far her advice takes him. A student who does just what her words say follows it
  from generated starts, and never hears the same step twice.
- Only tested: that her hints about the lambs, and their colours and names, are kept to the very
  first ewe and to debriefs.
- Proved: a lesson records a call only for the ewe whose turn it is, and that changes no earlier
  mark. A new lesson keeps each kind's best total. A lesson reads back the same from the text that
  it's saved as.
- Only tested: that the turn then moves on, so that each ewe's first call stands. So are the sum
  that gives a lesson's total, and that an older save reads as clipped.

**The rules for double presses and for the layout are only tested.** The layout is tried in a grid
of window sizes, from the smallest that are promised to 2,560 px wide.

## The code

| In site/src | What it has |
|-|-|
| rules/ | These are the anatomy, the probe, the sweep, Look, tags and marks, with most of the claims. Start at exam.stet. Finding a slice's cells runs as Wasm. |
| pictures/ | These plain functions make an image, which runs as Wasm. They also flatten the model, and find room for pins and labels. |
| morag/ | This is what Morag says while he scans a ewe, and what she says afterward. |
| session.stet | This holds the state of the lesson, of his start and of the ewe in the cradle. |
| views/ | These are the views, each with its styles. keyboard.stet and double_press.stet serve them all. |

A file's tests are beside it, so those of views/maps.stet are in views/maps.tests. The page tests
that belong to no one file are in site/src itself.

| In site/src | What it tests |
|-|-|
| app.tests | It follows the example at the top of this file, and uses the page at random. |
| hill.tests | It tests a hill flock. |
| saving.tests | It tests reloads, second tabs, and saves that are old, damaged or refused. |
| start.tests | It tests "Start here". |
| windows.tests | It tests the layout, in windows of many sizes. |
| student.tests | It has no tests, but holds the steps and the readings that the page tests share. |

The page uses Stet's look, icons, dialog, shortcuts, data_table and gestures. It leaves out
extra/zoomable, because the depth slider is how a scanner zooms, and the model is turned and not
panned. It leaves out tooltips too, because what's under the pointer is a spot of an image and not
an element.
