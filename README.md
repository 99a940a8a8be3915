# Where Two Glazes Meet

Brush overlapping glazes on an upright tile, draw a firing curve, and watch them melt. Four of the
glazes have too little melting agent to run, and three have too much. Where a coat of each overlaps, the
mixture melts over a hundred degrees lower than either, and slides down in streaks, pools in the
carving, and drips on the shelf. Cool it slowly with Zinc Frost in the mix, and crystals grow.

    stet run     # serves it at http://127.0.0.1:8080, for a browser that has WebGPU
    stet prove   # proves the claims
    stet test    # runs the tests, which takes some minutes, since they fire whole tiles in software
    slow/two_tabs.py   # keeps tiles in two real tabs at once, which the tests can't

## What you can do

- **Watch.** A potter glazes and fires six designs in turn, until you touch something. *Show me*
  brings the potter back. However long a show lasts, your own tile is at most two Undos away.
- **Brush.** Take a plain or carved tile, pick a jar, and drag. Each stroke is one coat, and you can
  add more while the kiln is hot. Each jar says where it would melt if mixed with the chosen one.
- **Fire** (F). Drag on the graph to draw the curve, before or during a firing. Time in the blue band
  grows crystals, a rise and fall there leaves a ring, and more heat dissolves them. *Yours* brings
  back the curve that you drew last.
- **Read.** Point at the glaze to read its mixture. The weights show where it has all gone.
  *On the tile* and *Dripped* each count their own crystals, and the line below them says how much
  of the whole is crystal.
- **Look** puts the brush down, so a finger can read the tile without adding to it. A small mark
  shows the spot that's being read, and stays when the finger lifts or the pointer leaves. The
  reading stays in sight below *Fire*, clear of the picture. Choosing *Look* in mid-stroke ends the
  stroke. A jar or *Show me* goes back to the brush.
- **Turn** stands your tile on its head, whenever the kiln is cold, so the next firing sends its runs
  back. Its carving, coats, runs and crystals go with it, and the pegs, the shelf, the light, the mark
  and a tile that's being compared stay put. Its threads snap off and land on the shelf below, so no
  weight changes, and nothing hangs from its foot until it's fired again. It's one step, and ends a
  stroke that's under way. A new tile is always the right way up, and a kept one stays as it stood.
- **Undo** (Ctrl+Z) takes back a stroke, a turn, a new tile or a whole firing, up to eight times. So
  you can try the same coats on another curve. A firing includes what was brushed on while it lasted.
  A tile that's taken out in mid-firing, by a new tile or *Show me*, is kept as it stood. It comes back
  cold and still, as if quenched, and one more Undo gives it as it was before the firing. Undo in
  mid-stroke ends the stroke. A drag that stays clear of the tile isn't a step, and a held key
  acts once.
- **Redo** (Ctrl+Shift+Z) brings back what Undo took, latest first, so you can flip between a tile
  before and after its firing. A firing isn't run again, and one that was undone midway comes back
  quenched. A stroke that gets to the tile, a turn, a new tile, a firing or a show ends what it could
  bring back. It never offers a design that the potter cleared away.
- **Keep** puts a copy of your tile on the rack, fired or not, whenever the kiln is cold. It isn't a
  step, and doesn't end Redo. *Rack* shows the kept tiles, oldest first. *Remove* asks first, and
  leaves your own tile alone.
- **Read a label.** It gives the tile's weights, its carving, and each coat, turn and firing in order.
  Coats from one jar that come in a row are counted, and so are turns, as in "Turned ×2". A
  firing has the hottest that the kiln really got. It's "Own curve" if the graph showed anything but
  one ready-made curve while the kiln was following it, and "cut short" if it was switched off, or
  quenched before it was cold. Coats that were begun while it lasted come after it. The record
  follows Undo and Redo, and goes on growing after the tile is taken down.
- **Take down** gives you a copy of a kept tile, as one step, just like a new tile. If it has been
  fired, the graph gets the last curve that the kiln followed for it, and *Yours* is left alone.
- **Compare** stands a kept tile beside yours, cold and out of the brush's reach. Pointing or *Look*
  reads either one, and the weights are always your own tile's. Pressing *Compare* again, the cross
  by its number, removing that tile or *Show me* ends it.
- **Use the keys.** Tab to the picture or the graph. The arrows move the brush or the pen, and holding
  Space presses it down. The readings follow the brush.

## Limits

- **Only the rack is saved.** A reload loses the tile that you're working on and its steps, without
  warning. So does a browser that takes its GPU away, as it may after a sleep.
- **The rack holds twelve,** counting any that are unreadable. No number is used twice, though one
  may be skipped if a tab is closed in the middle of a Keep. A tile isn't kept until the page says so.
- **The rack is in this browser alone,** whose tabs all share it. A tile takes up to about 2 MB.
  Clearing the site's data erases the rack and starts its numbers again, and so may closing a
  private window, or a browser that's short of space. There's no way to export it.
- **A kept tile that's damaged can't be mended.** It's marked as unreadable, and can only be removed.
- **Without a GPU, the rack can only be looked through and removed from.** A tile fires exactly as
  its original would on the same GPU and driver. Another may round the physics differently.
- **The shelf holds about 100 g.** Once a puddle has filled it to the rim, which takes a flooded tile
  and several firings, a turn leaves hanging whatever there's no room for. No glaze may be lost, and
  the puddle has to stay rounded.
- **A near miss of the tile may count as a step,** and so end what Redo could bring back. It only
  counts as a coat if the brush's ragged rim comes within a cell or two of leaving glaze.

## Its rules

Each cell holds eleven ingredients, in whole numbers. The physics uses floats, but it only *asks* for
glaze to move. The ledger moves it, and keeps these rules whatever it's asked. They're **proved**, of
the same code that runs on the GPU. A tick is one step of a firing, at the temperature that the kiln
then shows.

- **Every ingredient is conserved.** A tick in the kiln leaves the total of each one exactly as it
  was, counting the tile, the drips, the shelf and the crystals.
- **A tick only mixes.** Glaze takes the same share of every ingredient with it, and if there's no
  room for one, the rest wait too. So if no cell had over 68% silica, say, none has after the tick,
  and likewise for a lower limit. That's apart from what crystals take and give back, and from
  rounding of at most 1/250 of a coat in each tick. In a mere trace of glaze, that rounding can
  change the whole mixture.
- **Glaze goes only to a neighbor,** and never from one end of the shelf to the other. A molten cell
  gives each side the share that it's asked for, up to a quarter, as far as there's room.
- **Glaze stays out of thin air.** A new tile is bare, and one that's taken down has nothing outside
  the tile, its drips and the shelf. No stroke or tick puts anything there.
- **A cell melts according to its current mixture.** It's molten just when the kiln is at least as hot
  as the melting point of the glaze that it has now.
- **An unmelted cell passes nothing along.** It gives nothing to a neighbor, and ends the tick with at
  least what it had.
- **Crystals are made of the glaze.** Each unit takes two of zinc and one of silica from its cell's
  glaze, and gives them back when it dissolves. Neither happens unless the cell is molten, both
  before and after that tick's trade with its neighbors.
- **The brush only adds, and only on the tile.** A cell gets the jar's exact recipe, except that iron
  and rutile are coarse, and vary from 0.8 to 2.8 times their share. A full cell gets nothing.
  However long a stroke lingers, it leaves at most 2.4 coats in a cell.
- **Every firing ends cold,** even if its curve is redrawn or it's lit again along the way.

It's also proved that a percentage is rounded to the nearest point, that *On the tile* and *Dripped*
add up exactly to *In all*, and that the crystals never weigh more than that. The GPU weighs each
row of cells, and each figure is within a tenth of a gram of what its rows come to. Weighing a row,
finding the cell under the pointer, and printing the figures are only tested.

These are **proved** of a turn.

- **Each spot of the face gets exactly the mixture, finish and crystal of the opposite spot.** That
  a crystal's disc keeps its size and moves with it, and that the carving is drawn the new way up,
  are only tested.
- **Every ingredient is conserved,** and no cell of the shelf loses any.
- **No thread is left, unless the shelf is all but full.** How much the shelf holds, where the threads
  land, that they stay mixed, and that no bead is drawn under the foot are only tested.
- **Pressing Turn does nothing while the kiln is firing or cooling.** A turn takes a moment. That
  it's over before a kiln that's lit in that moment begins to heat is only tested.
- **A turn adds one to the label's count of turns,** at the end of the label.

These are **proved** of the rack. All the rules above hold of any tile, so of one that's taken down.

- **A kept tile comes back as it was,** with its label and every cell, finish and crystal. That's
  proved of each step: copying it off the GPU, turning it into a file, reading that, and putting it
  back. The browser's compressing and storing, and joining those steps up, are only tested.
- **A stored file in which any one byte has changed is refused.** One that's cut short is only
  tested, and wider damage could pass its checksum about once in four billion times.
- **Only Keep and Remove write to storage.** The potter's show, and the loop that carries out
  strokes, firings and Undo, never touch it. That Remove asks first, and that each of the two changes
  just its own tile, is only tested.
- **A tile's number is one past the highest that's found in storage,** and the rack counts as full
  just when twelve tiles are found. That a removed tile's number isn't used again, and that two tabs
  never take the same number or the last place, are only tested.
- **A coat adds one to its own jar's count,** at the end of the label. A firing becomes "Own curve"
  if its curve is changed while the kiln is following it. Which strokes count as coats, and the rest
  of a label, are only tested.

The proofs stop at the floats and at the page. They don't say what the physics asks for, how thick a
coat the brush asks for, or that the page passes on each press, drag and tick. So physics that asked
for nothing would pass them, and so would a button that did nothing. Nor do they cover that the kiln
follows its curve, or how brushing and firing change the finish, which is whether glaze is drawn as
powder or as glass. They take the formula for a melting point, the recipes and the layout as given.
The browser, its driver and the compiler are trusted, and Stet's proofs about pages and GPUs are
still experimental.

Two things are **checked at run time**. Each cell stores its melting point, which is checked against
its glaze as the cell is made. A tile that's turned or kept is checked for glaze in thin air. One
that's read from the rack gets both checks, and is unreadable if it fails either.

The rest is **only tested**, including these rules.

- **Rounding doesn't add up over a firing.** Wherever there's a tenth of a coat or more, a reading is
  within two points of what mixing the brushed glaze could give, apart from what crystals take and
  give back. That's tried on plain and carved tiles, with and without zinc. One tick's proved bound
  is too loose to promise it. A thinner trace, as at the rim of a fired stroke, can read tens of
  points off.
- **Each stroke is one coat.** A slow or wobbly one is as thick as a straight one, and keeps its
  bristle marks. It's heavier only by its extra width.
- **Undo and then Redo give back the same tile,** with every ingredient where it was, and Undo
  after a turn gives back its threads and its shelf too. The prover can't check extra/undo's history
  when it holds tiles, so tests compare them cell by cell.
- **A tile that's taken down fires as its original did,** with every crystal in the same place.
- **A tile that's being compared takes no glaze, and stays cold.**
- **Looking never changes the tile,** and never makes a step.
- **Only melting makes glass.** The brush dulls just the cells that it adds to.
- **A crystal draws on its neighbors.** Most of it comes from the glaze that it covers, and the glaze
  beside it loses a little zinc too.
- **A puddle is rounded at any size.** The shelf sags under the drips, so a puddle finds its own wavy
  edge, and never gets to the shelf's. What can't drip yet waits in a thick band at the tile's foot.

So are the formula for a melting point, that overlaps run while single glazes don't, that runs
dissolve what they cross, pooling, dripping, where and when crystals grow, and their rings, and also
what counts as a step, the controls, the keys, the picture, and that the reading is in sight while
looking. The page's tests open it with a GPU and look for powder, glass, glowing coils, runs,
streaks, pools, threads, puddles, crystals, crazing and highlights. Nothing checks the frame rate on
a real GPU.

The picture takes some liberties. A real kiln's glare would hide every color. The finest streaks and
needles are drawn by noise, where the glaze has run or crystallized. Each row of the shelf is drawn
twice, in front of the drips and behind them, and its sag isn't drawn. The fine noise doesn't turn
with the tile. The bead along the foot is glaze that's still on the face, so a turn only stops
drawing it. Each carving fades out near one edge, which is the top once it's turned.

## The code

It's all in site/src.

| For | Read |
|-|-|
| The rules | mixture, glazes, cell, rules and ledger, and then curve and kiln |
| The physics | tile, which uses layout, carving, brush, film, flow and crystals |
| Turning | turning, which uses threads |
| The picture | picture, which uses maps, optics, light, room, face, frost and drips |
| The page's state | studio, which uses bench, record and assay, and potter with its designs |
| The rack | rack, which uses cupboard, keepsake, packing and snapshot |
| The views | app, stage, tiles, jars, firing, graph, readings and gallery, with hand for the keys |

The saved types are recorded in saved/, by `stet accept`.

The page uses Stet's look, icons, tooltips, shortcuts, dialog, toasts and undo. It leaves out
extra/zoomable and extra/gestures, since a drag here is a brush stroke and not a pan. The curves are
buttons and not tabs, since they share one graph. The reading isn't a popup from widgets/floating,
since one beside the mark would hide part of the tile. The rack isn't an extra/data_table or an
extra/sortable, since it's pictures in a fixed order, and it doesn't use `storage.records`, which
shows a change before it's stored. The compared tiles aren't in extra/panes, since they have to stay
the same size.
