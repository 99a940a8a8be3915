# Reviews

## 2027-01-09, after Turn

One small bug was found, and none in Turn itself. Places are pixels of the picture, in a window of
1080 by 675 unless another size is given.

### Bug: on a small phone held sideways, Look can't be put down

- **Input.** In a touch window of 740 by 300, scroll the controls to *Look* and tap it. Then try to
  choose a jar. It's the same at 667 by 331.
- **Right answer.** The jars can still be reached. README.md says that a jar or *Show me* goes back to
  the brush, and the caption says "Choose a jar to brush again."
- **What it did.** *Fire*, *Undo*, *Redo*, *Keep* and the reading cover all the other controls, however
  far they're swiped either way. Not one pixel of a jar, *Show me*, *Turn*, *Rack*, a new tile or a
  curve can be touched. At 740 by 360, they show through a slit that's 8 pixels high. Nothing is
  lost, and holding the phone upright brings them back. No ticket names these sizes.

### For the owner to decide

Each of these was seen. README.md or an earlier ticket allows it.

1. **A full shelf keeps its threads through a turn,** though the ticket says that nothing hangs. On a
   Plain tile, brush three coats each of Lagoon and Oat Milk, size 48, from (60, 420) to (660, 420).
   Fire on Long and hot, and turn twice. In the sixth round of that, with 130.5 g dripped, all eleven
   threads stayed, as white-tipped posts under the bare edge. The page doesn't say why.
2. **A trace of glaze reads as a mixture that nobody brushed.** Brush one Deep Cobalt stroke, size 22,
   from (180, 130) to (540, 130), and fire on Slow cool. The jar has 66% silica and 5% cobalt, but 58
   cells at the stroke's rim were over two points off, such as "52% silica, 12% cobalt". On Lattice and
   Long and hot, one read "melts at 1022°" and 20% of each of the five. The worst hold about a
   thousandth of a coat, so an earlier ticket allows it, but they're worded like any other reading.
3. **A click that leaves no glaze can end Redo.** Undo a step, and click at (10, 300) with size 48,
   whose ring is clear of the tile. The weights don't change, and what was undone is gone for good.
4. **A lost GPU takes the working tile without a word.** The page comes back with a bare tile and its
   usual caption. The rack is safe, and a Keep that was under way says that it failed.
5. **A mouse can't leave Look's mark on a spot.** The mark follows it to the picture's edge on the way
   to *Turn* or *Fire*, even after a click. So the ticket's case 7 holds for a finger, and not a mouse.

### What was tried

All of the code was read, but for the lighting, the optics and the potter's designs. A development
build was driven in Chromium, with real mouse, touch and key events and a software GPU. Nothing was
tried on a real GPU or in another browser. These all came out right.

- **The proved rules, cell by cell,** as read back from the GPU, on a Ripples tile with four jars,
  threads and crystals. Each ingredient's total was exact through a firing, a turn and another
  firing. Each spot got the opposite spot's mixture and crystal, and no thread was left.
- **Getting work back.** Undo and Redo of that turn gave the same bytes. So did taking the tile down
  after a reload, and firing it again.
- **Turned carvings,** whose grooves run into the foot. Ribs, Ripples and Lattice still drip.
  Ribs and Lattice drip within about a gram of what they do upright. Lattice was fired in a test.
- **Repeats and races.** 160 turns in a row don't grow the memory. The GPU was lost in the middle of
  turns and a Keep. 500 random presses, strokes and keys, with the potter and the rack, gave no error.
- **The controls.** Letting go outside the picture, shortcuts with the slider in focus or the rack
  open, and reaching the jars while looking, on upright phones from 320 to 390 wide.

## 2027-01-09, a second look

This looked where the review above didn't, and found one bug. Places and sizes are as above.

### Bug: a double click on Compare or Take down brushes the tile

- **Input.** Keep four tiles. Take a Plain tile, brush two Deep Cobalt strokes of size 22, and Undo
  one. Open the rack, and double-click No. 1's *Compare*, with a quarter of a second between the clicks.
- **Right answer.** No. 1 stands beside my tile, which is as it was, and Redo still works. Both clicks
  were aimed at a button, and the rack's ticket says "Comparing isn't a step". *Fire* and *Remove*
  already ignore a second click.
- **What it did.** The second click left a round dab on my tile, where the button had been. The tile
  went from 8.3 g to 9.8 g, and Redo was disabled. Undo takes the dab off, but what Redo held is gone
  for good, even if it was a firing.

It's the same with each of these, when the tile ends up under the button.

- **The cross that stops comparing.** This is the surest way to see it, since the cross is right over
  where the tile will be. Clicks 0.15 s apart left a dab each time, with a mouse and with a finger.
- ***Take down.*** The copy of an 8.3 g tile weighed 9.6 to 9.8 g, so it wasn't the tile that was kept.
  With two tiles on the rack, that happened in three of five double clicks, from 0.1 to 0.45 s apart.
  At 390 by 800, it happened in all three double taps. The tile on the rack is unharmed.
- **The cross that closes the rack,** at 390 by 800. It left 0.3 g on the tile's top right corner.

### For the owner to decide

1. **A swipe to scroll can erase the curve that I drew.** At 390 by 800, the graph fills nearly half
   of the controls' height. Draw a curve, choose Quick, and swipe up from a spot on the graph. Nothing
   scrolls, and *Yours* becomes Quick with a spike in it. Undo doesn't cover curves, so mine is lost.
2. **Heat doesn't clear the crystals from a flooded tile,** though README.md says that it dissolves
   them. Cover a Plain tile with three coats each of Deep Cobalt and Zinc Frost, 316 g in all, and hold
   it at 1090° through two firings, which grows 80 g. Quick left 23 g, and Long and hot then took that
   up to 49 g. On four tiles of 60 to 213 g, Long and hot dissolved all but a trace. This was in a test.
3. **Thick powder hangs below the foot before it's fired.** Brush six strokes of size 48 from (60, 500)
   to (660, 500). A smooth lip is drawn about seven pixels below the tile, like a melt's bead.

### What was tried

The lighting, the optics and the potter's designs were read, with the page's and the rack's code. A
plain build, not a development one, was driven in Chromium with a software GPU. Nothing was tried on
a real GPU or in another browser. These all came out right.

- **A rack from before Turn.** A fired tile that the older program kept came down with the same
  label, weights, reading and picture, and could be turned and kept again.
- **Odd curves,** in tests: 1320° throughout, a saw between 900° and 1320°, and holds at 1010° and
  1090°. No weight changed over up to four firings, and no puddle reached the shelf's edge. Three
  firings at 1320° unmixed nothing.
- **The browser.** Clearing the site's data in mid-comparison and keeping again, leaving the page and
  coming Back, losing the GPU while comparing, and resizing from 300 by 120 to 2560 by 400.
- **Presses.** Twelve Keeps at once, a second finger on the tile, and Enter held on *Show me*. The
  shortcuts work after the focused button is disabled or replaced, and F doesn't fire behind the rack.
