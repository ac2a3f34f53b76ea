# The Starter Gets Out

Someone left the lid loose. Ooze a sourdough starter across a night kitchen to the proving basket,
growing on spilled flour and leaving lumps of yourself behind to get through. Morning shows the
trail, and the loaf that it would have made. Each night of the week the baker orders a different
loaf, and what you leave behind is tomorrow's starter.

The game is a web page on a 2D canvas, written in Stet. Stet's pages are experimental, and this one
has only been tried in Chromium.

## Running it

You need Stet 56, which package.stet names, and Node 22.15 or later. The tests also need `chromium`
on the PATH, or its path in `CHROME_PATH`. To run them as root, set `STET_NO_BROWSER_SANDBOX=1`.

    stet run --watch    # serves the game, and prints its address
    stet test           # runs the tests
    stet test --scripts # also runs test/, which pinches the built site and changes its font size
    stet prove          # proves the claims
    stet release        # writes the site to site/dist

## How to play

Run `stet run --watch`, and open the address that it prints. With nothing saved, hold the Right
arrow for three seconds, press Escape at once, and choose "Sleep until morning". The morning shows
"A chewy white cob" of 312 g. Choose "Another night", and this time follow the hints to the basket.

| To | Do this |
|-|-|
| Ooze | Press and hold where you want to go, or use the arrow keys or WASD. |
| Cling | Aim up at a wall or a shelf. You hold on until the ring over you runs out. |
| Leave a lump | Press Space or the lump button, and then pull away until the neck tears. |
| Pause, give up or start over | Press Escape, P or the pause button. |
| Choose a night | On the title or in the morning, press its button, or Tab to it and press Enter. |

## The rules

*Your piece* is the dough that you steer, and any other piece is a *lump*. You're *steering* while
you hold a key, a pointer or a finger. A *tick* is a sixtieth of a second.

### The dough

- The dough is a whole number of blobs, which changes only by feeding or drying out.
- Only your piece eats, and it eats any heap that it reaches. Each pinch makes one blob of that
  flour. A new blob has no gas, so eating lowers the rise a little.
- Warmth fills dough with gas, which makes it tall and light, and a fall knocks the gas out. Nothing
  else changes a blob's gas, and nothing changes its flour.
- Your piece dries only in the flame. A lump loses its blobs between 30 and 150 seconds after it's
  left, or sooner if they hadn't recovered from drying before. Each dry blob leaves a crust.
- Pieces that touch merge, with all their dough and gas kept. A piece never spans a gap.
- After a split, you have the largest of the pieces that hold a blob of yours, and a tie goes to the
  one with most of them. Only when your last blob dries do you pass to the largest piece that's
  left.
- Steering pulls only on the blobs of your piece that aren't planted. It doesn't move a lump that's
  more than a few millimeters from touching you, though a spoon or a gate can.

### Leaving a lump

- A press of the lump button *plants* some blobs of your piece, which hold their ground so that you
  can tear away from them. It plants a quarter of you. On a spoon it plants four more than the spoon
  needs, and takes the blobs in the bowl first.
- While that lump is attached, the button counts its blobs, and each further press plants four more
  beside it. If any of the lump is in a bowl, they come from that bowl first.
- Presses always leave less than half of you planted, so the last may add fewer: 60 blobs plant 15,
  19, 23, 27 and then 29. After that the button keeps its count but is disabled, and a press changes
  nothing.
- If you don't pull away, the lump lets go eight seconds after the last press that planted any. At
  rest in a bowl or on the counter, it stays attached until then. Dough that overhangs an edge, such
  as the toaster's, may pour off it and leave the lump behind.
- A lump has torn off once most of its blobs have parted from you, or they've become most of you.
  From then on a press lets it go and starts a new one, even if you've touched it again. If only a
  crumb drops off, the crumb stays planted, and the button counts the rest.
- If most of your piece is ever planted, as when the lump is the largest part of a split, it lets go
  early unless you press again.
- The button is beside the hint at any width, so that neither's words move it. Up to 480 px it's a
  small tile, without the picture of the Space key.

### Spoons and gates

- A spoon's load is the blobs over its bowl, up to 110 mm above the counter or the shelf, whether
  they rest, fall or hang. A blob that has just been fed or has dried counts from the next tick.
- A gate rises while its spoon has the load that it needs, which is 12 for the first and 20 for the
  second. Otherwise it drops, unless there's dough under it. Until morning, a tag on each spoon
  shows its load and what it needs.
- Pulling the ring beyond a gate latches it open, so that you can go back for your lump. Only your
  piece can pull it, and flat dough has to warm up to reach it.
- While you don't steer, dough whose middle is in a bowl settles into the middle of it. That holds
  for up to 136 blobs, which is a full jar and every pinch.

### The morning

- A night lasts eight minutes, from ten until six. It ends sooner if you go to sleep, settle in the
  basket or dry out altogether, and the morning says how it ended. After that nothing changes it.
- Settling takes 2.5 seconds in the basket. While your loaf would miss the order, steering starts
  them again. You're still in the basket meanwhile, for the order's mark, sleeping and dawn.
- Only your piece goes into the loaf, even if a lump is larger. A blob weighs 8 g.
- There are three rosettes: for reaching the basket, for weighing 720 g, and for rising to 75%.

### The week

| Night | What's different | The baker's order |
|-|-|-|
| Monday | Nothing | Any loaf |
| Tuesday | The spoons need 18 and 28 | At least 400 g, and at least a quarter rye |
| Wednesday | The kettle is cold | From 160 to 200 g, risen to 75% or more |
| Thursday | A window is open, so lumps dry twice as fast. The flame is no fiercer | Seeded, which is one blob in 16, and risen less than 20% |
| Friday | The night starts at 2 am, so it lasts four minutes | At least 720 g |

- An order is filled when the loaf is from the basket and meets every part, by the rise that the
  morning shows. Dough that has all dried out is neither rye nor seeded.
- While you play, the order marks each part that you'd meet by going to sleep at that moment. The
  basket is a part of every order, and is marked once you've landed in it.
- Each night has 88 pinches of flour, which lie differently from every other night's, and the same
  at every try. Every order can be filled before dawn, from a jar of 24 white blobs or of 48.
- Tuesday's rye and Thursday's seeds all lie off the way to the basket. Wednesday has too much flour
  on the way, and Friday too little. Wednesday's detours have seeds, for Thursday's jar.
- Filling an order from Monday to Thursday opens the next night, and sets its jar in place of any
  earlier one. Nothing else changes a jar, or shuts a night. Friday gets its send-off each time that
  its order is filled.
- The title and the morning let you choose any open night. The title suggests the latest. The
  morning suggests the next after a filled order, Monday after Friday's, and otherwise the same.
  "Another night" starts the chosen one at once, and its difference and its order are beside it.

### The jar

- Monday's jar is always 36 white blobs. For any other, the baker scrapes up every lump of the night
  before, and each blob keeps its flour.
- A jar holds 48: seeds first, then rye, wholemeal and white. The rest is left to dry, though
  "scraped up" counts it too. A jar with fewer than 24 is fed white flour up to 24.
- A night starts with its jar's blobs in one piece, fully moist and with the same gas every time. It
  keeps that jar even if another tab replaces it, and "Back to the jar" restarts it from there.

### What's saved

- The browser remembers the week, whether you muted the sound, and your best loaf of any night, by
  rosettes and then by weight. The week is saved as morning comes, and a reload returns to the
  title.
- A damaged week opens only Monday. If the week is wiped while a later night is played, that night
  counts for nothing but the best loaf.

### The hints

- The first hint says what's different about the night.
- In a bowl, the hint asks for a lump once you have one blob more than twice what the spoon needs.
- If the lump in a bowl is too light, and its gate isn't latched, the hint says to take it back and
  find more flour. It says so from the sink or the fridge up to the gate, unless you're sitting in
  the bowl. Farther back, the hint is about the way ahead.
- Between the fridge and the second gate, if you're below the spoon's shelf and that gate is neither
  held up nor latched, the hint says to warm up on the toaster and stretch to the shelf. If the lump
  is too light as well, it says both.
- On Wednesday the hint never sends you to the kettle. It says to dash through the flame, since
  nothing before it is warm.
- On Thursday, past the last ring, it tells dough that's too risen to leap off the bread bin.
- In the basket, it says to stay if your loaf fills the order. Otherwise, steered or not, it warns
  that you'll miss the order, and says to let go to settle.

### The screen

- From the height of the second spoon and below, the view keeps the flour on the counter above the
  hint's bar, and the flour in the sink when you're by it. In a window that has no room for that,
  keeping the dough in view comes first.
- The title, the pause and the morning can be zoomed by a pinch, and the zoom lasts into the night.
  Pinch back on the kitchen to undo it. After that, fingers on the kitchen only steer.
- The morning's view takes in the trail and every blob. A trail that's too long to fit is shown a
  stretch at a time.
- On a small phone, the morning's lower figures have to be scrolled to. In a lower window, or with a
  large font, its whole panel scrolls up over the kitchen, and "Another night" is at the end.

## Known limits

- A crumb that drops off during a pull may make the biggest lump let go.
- A few blobs that rest against the basket's left side don't count as in it.
- Dough that's let go on a spoon just as its lump tears off may slide back into it.

## What is proved

These parts of the rules hold for every input, on every night.

- **The dough.** The count of blobs, feeding, merging, which piece is yours and which blobs steering
  pulls on are proved. So is what can change a blob's gas or dry it, and that a fresh lump lasts 30
  seconds in the air, or 15 on Thursday. A far lump is proved to ignore steering, unless a third
  piece links it to yours or a blob dries in that tick.
- **Leaving a lump.** A press plants only your blobs, under half of them and the bowl's first, and
  takes nothing from them. How many a further press adds is proved, and so is that a torn lump gets
  none. Planted blobs let go within the eight seconds, and early if they're most of you.
- **Spoons and gates.** Each load, and when a gate rises or drops, is proved. So are each tag's
  figures, as far as the call that writes them.
- **The morning.** When it comes, and that nothing changes afterward, are proved. Before dawn, the
  basket never bakes a missed order while you steer. The loaf has just your piece's blobs and
  flours.
- **The week.** The 88 pinches, the table's differences and orders, the figures that an order is
  marked by, and what opens a night or sets a jar are proved.
- **The jar.** Between nights every blob is baked, kept in the baker's order or dried, and only the
  baker's feeding is new. A night starts with just the blobs of the jar that it's given, moist and
  with the usual gas.
- **What's saved.** A week reads back from its text as it was, and the better of two loaves is
  chosen.
- **The hints.** The one that sends you to the kettle is never given on Wednesday. In the basket,
  you're only told to stay with a loaf that fills the order, and are always warned with any other.

The compiler also checks that during a night, the page only changes the dough by a tick or a press.
That and the tags rely on Stet's experimental model of a page. A proof says nothing about a call
that panics, and whatever index, sum or `require` the compiler can't prove is checked as it runs.

## What is only tested

- **The dough.** Tests cover how it crawls, pours, squeezes, clings and tears, that it goes the way
  it's drawn, and that it stays out of the furniture. They cover how near counts as touching, how
  far and how often it bites, where a new blob goes, where it's warm, what a fall costs, and that
  crawling into a lump is no fall. They show that a lump is gone in time, and that steering leaves a
  drying one alone.
- **Leaving a lump.** Tests cover the first press's size, finding the spoon, and that new blobs lie
  beside the old. They show that a lump holds for all eight seconds at rest, that it tears when you
  pull, and how soon it lets go of you. Random presses are compared with a plain account of the
  lump.
- **Spoons and gates.** Tests cover where a bowl ends, the ring's reach, what counts as under a
  gate, that a gate blocks the way, and that dough of random sizes stays in a bowl. One reads the
  first spoon's tag off the canvas.
- **The morning.** Tests cover what counts as in the basket or as steering, the loaf's rise, name
  and rosettes, and the figures that are shown.
- **The week.** Scripts eat all of Monday's flour, fill every order from both jars with a minute to
  spare, and miss every order after Monday's by going straight to the basket. Monday's and Friday's
  are also filled in the page, by keys. Tests cover that each night is set up with its own spoons,
  and what the title, the pause and the morning say and suggest.
- **The jar.** Tests show that a jar of any size is one piece, rests in the glass and can pour out,
  and that the page starts each night from its own.
- **What's saved.** Tests cover the saving itself, a damaged week and a second tab.
- **The hints.** Tests cover when each of the others is given, and that following them crosses
  Monday's kitchen.
- **The controls and the screen.** Tests cover held keys, several fingers, the lump button, the
  gauges and the order's marks. The lump button is tried from 260 px wide, and the order from 320.
  The flour is clear of the hint from 705 by 620 up, and so is the counter's on upright phones and
  tablets. The title, the pause and Thursday's morning can be read from 320 by 250, with fonts up to
  24 px. Of a trail that's too long to fit, only the ends are tested. Zooming is tried in Chromium's
  emulation of a phone, and not on a real one.
- **The pictures and sounds.** Tests read some pixels of the dough, a lump, the trail, the loaf, the
  window and the kettle's steam. They show that eating, tearing and the morning start tones, and
  that Mute stops them. The rest was checked by eye, and nobody has listened to the sounds.

## The code

- site/src/rules has the game, with no vars or views, and most of the claims.
  - night.stet runs a tick, and `Night.step` has the claims about a whole one. fate.stet says what a
    tick may do to a blob, and proofs/ shows that steering leaves lumps alone.
  - shape.stet finds the pieces, and dough.stet counts the blobs. The physics in flow.stet and
    muscle.stet can only propose where blobs go, so it can't make or lose any.
  - planting.stet has a lump's stages, and lump.stet chooses its blobs. bowl.stet keeps dough in a
    spoon's bowl, and hint.stet chooses the hint.
  - day.stet has what differs each night, order.stet judges a loaf, jar.stet makes the next jar, and
    week.stet opens the nights.
- site/src/art draws it. Everything is painted in daylight, and light.stet lays the night over that.
- site/src has the page: the frame loop in game.stet, the controls, the menus and the morning.
  progress.stet saves the week.

A test goes in the .tests file that's named for its module or its subject, and one that plays its
way through the kitchen goes in a routes.tests. The helpers that tests share are in site/src/support
for the page, and in site/src/rules/support for the rules. The exceptions are the three that write
to a `Night`, which have to be in night.tests, and the heights in camera.tests. Those heights, the
spec functions and the tests' plain models are kept apart from the code that they check.

The page uses Stet's look, dialog, shortcuts and icons. It leaves out toasts, because a hint has to
stay for as long as the dough is there, where a toast goes by a timer. It leaves out the shortcuts'
help sheet, because most of the controls are held and not pressed. It leaves out tabs for the row of
nights, because they take the arrow keys, which on the title start the night.
