# The Starter Gets Out

Someone left the lid loose. Ooze a sourdough starter across a night kitchen to the proving basket,
growing on spilled flour and leaving lumps of yourself behind to get through. Morning shows the
trail, and the loaf that it would have made. Each night of the week the baker orders a different
loaf, and what you leave behind is tomorrow's starter.

It's a web page on a 2D canvas, written in Stet. Stet's pages are experimental, and this one has
only been tried in Chromium.

    stet run --watch    # serves it, and prints the address
    stet test           # runs the tests, some of them in Chromium
    stet test --scripts # also runs test/, which pinches the built site and changes its font size
    stet prove          # proves the claims
    stet release        # writes the site to site/dist

## How to play

| To | Do this |
|-|-|
| Ooze | Press and hold where you want to go, or use the arrow keys or WASD |
| Cling | Aim up at a wall or a shelf. You hold on until the ring over you runs out |
| Leave a lump | Press Space or the button, and then pull away until the neck tears |
| Leave more | Press again before you pull away. Each press plants four more blobs, and the button counts them |
| Pause, give up or start over | Press Escape, P or the pause button |
| Undo a zoom in the night | Pinch back on the kitchen |
| Choose a night | On the title or in the morning, press its button, or Tab to it and press Enter |

Warmth makes you tall and light, and a fall knocks the gas out. Enough dough on a spoon lifts a
gate. A ring beyond each gate latches it, so that you can go back for your lump. Flat dough has to
warm up to reach it.

There are three rosettes: for reaching the basket, for weighing 720 g, and for rising to 75%. The
browser remembers your best loaf of any night, by rosettes and then by weight, the week, and whether
you muted the sound.

## The week

| Night | What's different | The baker's order |
|-|-|-|
| Monday | Nothing | Any loaf |
| Tuesday | The spoons need 18 and 28, and not 12 and 20 | At least 400 g, and at least a quarter rye |
| Wednesday | The kettle is cold | From 160 to 200 g, risen to 75% or more |
| Thursday | A window is open, and lumps dry twice as fast. The flame is no fiercer | Seeded, which is one blob in 16, and risen less than 20% |
| Friday | The night starts at 2 am, so it lasts four minutes | At least 720 g |

- Each night has 88 pinches of flour, which lie differently from every other night's, and the same
  at every try. Every order can be filled before dawn, from a jar of 24 white blobs or of 48.
- An order is filled when the loaf is from the basket and meets every part, by the rise that the
  morning shows. While you play, the order marks each part that your piece meets.
- Monday starts with 36 white blobs. Filling an order from Monday to Thursday opens the next night,
  and sets its jar in place of any earlier one. Nothing else changes a jar, or shuts a night.
- The baker scrapes up every lump for that jar, and each blob keeps its flour. The jar holds 48:
  seeds first, then rye, wholemeal and white. The rest is left to dry out. With fewer than 24, it's
  fed white flour up to 24. It starts as one piece, fully moist, with Monday's gas.
- The title and the morning let you choose any open night. The title suggests the latest. The
  morning suggests the next after a filled order, Monday after Friday's, and otherwise the same.
  "Back to the jar" restarts the same night from the same jar.
- The week is saved as morning comes. A reload returns to the title, and keeps the week and the best
  loaf. A damaged saved week opens only Monday.

## The rules that it keeps

These are proved for every input, and on every night, apart from what's called only tested. A tick
is a sixtieth of a second. Your piece is the dough that you steer, and any other piece is a lump.
Blobs that you plant hold their ground, so that you can tear away from them.

Most of the claims are in site/src/rules, and `Night.step` has those about a whole tick. During a
night, the page can only change the dough by a tick or by planting, which the compiler checks
(app.stet).

- **The dough is a whole number of blobs, which changes only by feeding or drying out.** The count
  is always what was in the jar, plus what was fed, less what dried.
  - Each blob that's fed uses up one pinch of spilled flour, and is of that flour. Each bite is from
    a heap that the player's piece reaches, and none is refused while there's one. How far it
    reaches, how often it bites and where the new blob goes are only tested.
  - Only a blob that has dried out is removed, and each leaves a crust. Away from the flame, your
    piece doesn't dry, and a fresh blob in a lump lasts at least 30 seconds, or 15 on Thursday. That
    a lump is all gone by 150 seconds, or 75 on Thursday, is only tested.
- **After a split, the player controls the largest of the pieces that theirs split into.** They're
  never moved to other dough while any of their piece is left.
  - After each move, each blob that's fed and each that's removed, you have the largest of the
    pieces that hold a blob that was yours just before. A tie goes to the one with most of those
    blobs. A lump that holds none of them never takes control, however large it is.
  - Only when the last blob of your piece dries does control pass to the largest piece that's left.
  - Steering pulls on the blobs of the player's piece that aren't planted, and on no others.
  - Your steering doesn't move a lump that's more than a few millimeters from touching you, though
    you can still move it with a spoon or a gate. The proof leaves out a lump that a third piece
    links to yours, and any tick in which a blob dries out. That steering leaves a drying lump alone
    is only tested, and so is that your piece goes the way it's drawn.
- **Pieces that touch merge, with all their dough and gas kept.** Blobs that touch are always in one
  piece, and a piece never spans a gap. How near counts as touching is only tested.
  - A piece's size and gas are the totals of its blobs. When a move makes two pieces one, that has
    the size and the gas of both.
  - Through a whole tick, each blob keeps its flour, and its gas changes only if it's somewhere warm
    or is slowed from a fast fall. A new blob has no gas. Where it's warm, how much a fall costs,
    and that crawling into a lump doesn't count as a fall, are only tested.
- A press of the lump button plants only blobs of your piece, and leaves fewer than half of them
  planted, however often you press. It changes no blob's flour or gas. On a spoon, it takes the
  blobs in the bowl before any others. Finding that spoon is only tested.
  - With no lump attached, a press that plants a new one lets go of any old one. That it does plant
    one, of a quarter of you or four more than the spoon needs, is only tested.
  - With one attached, a press keeps what's planted and adds four, or as many as stay under half.
    That they lie beside the lump is only tested.
  - Planted blobs let go within eight seconds of the last press that planted any. Any other press
    changes nothing. That they hold on for the whole eight seconds is only tested.
  - Once most of a lump has torn off, no press adds to it, whatever has touched it since.
  - If most of your piece is ever planted, it lets go early, unless you press again. How soon is
    only tested.
  - That a lump tears off when you pull away is only tested. So is that it stays attached if you
    rest in a bowl or on the counter, and don't steer.
- A spoon's load is the number of blobs in its bowl, though one that's just been fed or removed
  counts from the next tick. Its gate rises just when it has the load that it needs, or your piece
  has pulled its ring. Otherwise the gate drops, unless there's dough under it. Where the bowl ends,
  how near the ring you have to be, what counts as under the gate, and that the gate blocks the way
  are only tested.
- Until morning, each spoon has a tag that's written with its load and what it needs. That proof
  stops at the call that writes the text. A test finds the first spoon's tag on the canvas, and
  reads its color and its digits, when it's empty and with a lump.
- Morning comes by dawn. Unless you go to sleep, it only comes sooner when the last blob has dried
  or the dough has settled in the basket, and the ending says which. What counts as in the basket is
  only tested. After morning, time passing, sleeping and leaving a lump change nothing.
  - **Before dawn, the basket never bakes a loaf that misses the order while you're steering.** Each
    tick in the basket counts toward settling, except that one in which such a loaf is steered
    starts the count again. That a held key, pointer or finger is steering is only tested.
- The loaf has just the blobs and the flours of the player's piece. Of your old best and a new loaf,
  the better one is chosen. Working out its rise, its name and its rosettes is only tested, and so
  is saving it.
- **Between nights every blob is baked, kept with its flour, or dried. The only new ones are the
  baker's feeding.**
  - Just the blobs outside the player's piece are scraped up. The jar keeps them in the baker's
    order, leaves some to dry only if there are more than 48, and is fed white only up to 24.
  - A night starts with just the blobs and flours of the jar that it's given, fully moist and with
    the same gas on every night. That they're one piece, rest in the glass and can pour out is only
    tested, for every size of jar.
- A loaf fills an order just when it's from the basket and has the figures in the table above. The
  figures that you play by are the ones that you'd get by going to sleep at that moment.
- Filling an open night's order marks it as filled, and sets the next night's jar from its lumps.
  No other jar or mark changes, no night is ever shut, and Monday's jar is always 36 white. A week
  reads back from its saved text just as it was. That the page saves it, and starts each night from
  its own jar, is only tested.
- Each night has 88 pinches. Tuesday's spoons, Wednesday's kettle, Thursday's air and Friday's
  length are as the table says, and on the other nights they're as on Monday. That a night is set up
  with its own spoons is only tested.
- The hint that sends you to the kettle isn't given on Wednesday, and the one that says to stay in
  the basket is only given for a loaf that fills the order. In the basket with any other, the hint
  always speaks of missing the order, and of letting go to settle.

A proof says nothing about a call that panics. Indexes, overflow and each `require` are checked at
run time, wherever the compiler can't prove them. The claims about the tags and about what the page
calls rely on Stet's experimental model of a page.

These are only tested too:

- How the dough moves: crawling, pouring, squeezing, clinging, tearing, and staying out of the
  furniture under random play.
- That dough which comes to rest at the hint "Leave a lump here" stays in the bowl, in one piece and
  with the spoon down, until it's steered. That's tried for random sizes, places and approaches.
- That the kitchen can be crossed, and all of its flour reached, well before dawn. One test plays a
  whole night in the page by following the hints, and others try the advice at the spoons and rings.
  That's on Monday.
- That every order can be filled, from a jar of 24 white blobs and from one of 48. A script plays
  each, with a minute or more to spare. Another goes straight to the basket, and misses every order
  after Monday's. Monday's and Friday's are also filled in the page, by keys.
- The advice on Tuesday's spoons, Wednesday's stove and Thursday's bread bin.
- What the title, the pause and the morning say about each night, which night they suggest, and
  choosing one by keys or by touch. So are a damaged week, and a second tab that changes a jar.
- That the order is marked as you play, and stays in view at widths from 320 px.
- That the window is drawn open only on Thursday, and that the kettle doesn't steam on Wednesday.
- The controls, with several fingers or a held key, the gauges, the morning's figures, and that the
  buttons fit on a phone. Tests read some pixels of the dough, a lump, the trail and the loaf.
- That a zoom can be undone in the night, and that two fingers on the kitchen don't start one. That's
  in Chromium's emulation of a phone, and no real one has been tried.
- That each line and button of Thursday's morning, the title and the pause can be scrolled to, with
  three lines of the verdict showing at once, in windows from 320 by 250 and fonts up to 24 px.
- That the lump button counts the planted blobs, takes each key, click or tap once, and stays where
  it is when its words change, at widths from 260 px. In random play, each press is compared with a
  plain account of the lump.
- When the hint says that a lump is too light, or how to get back up to the second spoon, and that
  the way it gives leads to the bowl.
- That the hint's bar is clear of the flour below, in windows from 705 by 620 up. On upright phones
  and tablets that's tested for the counter, but not for the sink.
- That the morning's view takes in the trail and every blob, on any screen. If the trail is too long
  to fit, it's shown a stretch at a time, and only its ends are tested.
- That eating, tearing and the morning start tones, and that none starts once Mute is pressed. The
  test listens in place of the browser's speaker.

The rest of the picture was only checked by eye, and nobody has listened to the sounds.

## Where the brief was silent

- A night lasts eight minutes, from ten until six, except on Friday. It ends sooner if you settle in
  the basket, or dry out altogether.
- Settling takes 2.5 seconds. While your loaf would miss the order, a held key, pointer or finger
  starts them again. You're still in the basket meanwhile, for the order's mark, sleeping and dawn.
- Only the player's piece eats, and only it goes into the loaf, even if a lump is larger. A blob is
  8 g. Fresh flour has no gas, so eating lowers the rise a little.
- A lump loses its blobs to the air between half a minute and two and a half minutes after it's
  left, or sooner if they hadn't recovered from drying before. On Thursday it takes half as long.
  The player's piece only dries in the flame.
- A lump is a quarter of your dough. On a spoon it's what the spoon needs and four blobs more, but
  always less than half of you. If you don't pull away within eight seconds, it lets go.
- If you're at rest in a bowl and don't steer, the lump stays attached for all eight seconds. Dough
  that overhangs the toaster, or another edge, may still pour off it and leave the lump behind.
- While a lump is attached, each further press plants four more blobs beside it, and starts the
  eight seconds again. If any of the lump is in a spoon's bowl, they come from that bowl first.
- Pressing again still leaves less than half of you planted, or you'd become the lump when it tore.
  So the last press may add fewer than four: 60 blobs plant 15, 19, 23, 27 and then 29. After that
  the button keeps its count but is disabled, and a press doesn't start the eight seconds again.
- A lump has torn off once most of its blobs have parted from you, or they've become most of you.
  From then on a press starts a new lump, even if you've touched the old one again. If only a crumb
  of it drops off, the crumb stays planted, and the button counts the rest.
- The lump button is beside the hint at any width, so that neither's words move it. Up to 480 px it's
  a small tile, without the picture of the Space key.
- The hint asks for a lump once you have one blob more than twice what the spoon needs. If the
  planted blobs are the largest part when your piece splits, you become them, and they let go.
- Dough weighs on a spoon whenever it's over the bowl, up to 110 mm above the counter or the shelf,
  whether it's resting, falling or hanging.
- While you don't steer, dough whose middle is in a bowl settles into the middle of it. No dough is
  too large for that: it holds for 136 blobs, which is a full jar and every pinch.
- If the lump in a bowl is too light, and its gate isn't latched, the hint says to take it back and
  find more flour. It says so from the sink or the fridge up to the gate, unless you're sitting in
  the bowl. Farther back, the hint is about the way ahead.
- Between the fridge and the second gate, if you're below the spoon's shelf and that gate is neither
  held up nor latched, the hint says to warm up on the toaster and stretch to the shelf. If the lump
  is too light as well, it says both.
- From the height of the second spoon and below, the view keeps the flour on the counter above the
  hint's bar, and the flour in the sink when you're by it. A small window may not have room for
  that, and there keeping the dough in view comes first.
- "Scraped up" counts every blob in a lump, including those that are then left to dry.
- The basket is shown as a part of every order. It's marked once you've landed in it. Dough that has
  all dried out counts as neither rye nor seeded.
- Tuesday's rye and Thursday's seeds all lie off the way to the basket. Wednesday has too much flour
  on the way, and Friday too little. Wednesday's detours have seeds, for Thursday's jar.
- On Wednesday the hint says to dash through the flame, since nothing before it is warm. On
  Thursday, past the last ring, it tells dough that's too risen to leap off the bread bin. In the
  basket, steered or not, it warns if staying will miss the order, and says to let go to settle.
- "Another night" starts the chosen night at once. Its difference and its order are beside that
  button, and the first hint says the difference again.
- Friday gets its send-off each time that its order is filled.
- A night keeps the jar that it began with, even if another tab replaces it. If the saved week is
  wiped while a later night is played, that night counts for nothing but the best loaf.
- The title, the pause and the morning can be zoomed by a pinch, and the zoom lasts into the night.
  The kitchen takes a pinch until the zoom is undone, and after that its fingers only steer.
- On a small phone, the morning's lower figures have to be scrolled to. In a lower window, or with a
  large font, its whole panel scrolls up over the kitchen, and "Another night" is at the end.

## Known limits

- A crumb that drops off during a pull may make the biggest lump let go.
- A few blobs that rest against the basket's left side don't count as in it.
- Dough that's let go on a spoon just as its lump tears off may slide back into it.

## The code

- site/src/rules has the game, with no vars or views. shape.stet finds the pieces, dough.stet
  counts the blobs, and night.stet runs a tick. The physics in flow.stet and muscle.stet can only
  propose where blobs go, so it can't make or lose any. fate.stet says what a tick may do to a blob,
  and proofs/ has the proof that steering leaves lumps alone. day.stet has what differs each night,
  order.stet judges a loaf, jar.stet makes the next jar, and week.stet opens the nights.
- site/src/art draws it. Everything is painted in daylight, and light.stet lays the night over that.
- site/src has the page: the frame loop in game.stet, the controls, the menus and the morning.
  progress.stet saves the week.

It uses Stet's look, dialog, shortcuts and icons. It leaves out toasts, because a hint belongs to a
place and has to stay for as long as the dough is there, where a toast goes by a timer. It leaves
out the shortcuts' help sheet, because most of the controls are held and not pressed. It leaves out
tabs for the row of nights, because they take the arrow keys, which on the title start the night.
