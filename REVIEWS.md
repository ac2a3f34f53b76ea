# Reviews

The three bugs below have since been fixed, as have the second look's first two questions. The owner
chose to leave the other three questions as they are.

## 2027-01-09, at 3cf9afa

### Bug: on a spoon, a lump can tear off without any pulling away

**Input.** On Monday, with nothing saved, follow the hints by keys to the first spoon. When the hint
says "Leave a lump here", hold Right for 0.2 seconds more, and rest for two seconds. You're one piece
of 54 blobs. Press Space twice, 0.2 seconds apart, and then touch nothing. This was in Chromium, at
480 by 360 and ten frames a second.

**The right answer.** The button reads "Leave more (20)" for eight seconds, and then the lump lets go
and you're still 54 blobs. README.md says "If you don't pull away within eight seconds, it lets go",
and the ticket says "If they run out, all of it lets go".

**What it did.** After four seconds the gauges read "34 blobs" and "+20", and the button "Leave a
lump". Twelve seconds after the presses, the lump was still apart. So a player who pauses to think
can't add to it any more, and one who waits to call it off has left it to dry.

- With three presses, the button went back to "Leave a lump" after 2.5 seconds.
- The start of the ticket's case 2 does it too. With 60 blobs in the middle of Thursday's first
  spoon, three presses and no steering leave 36 and a lump of 24 after six seconds.
- In 704 simulated waits on the two spoons, with 45 to 84 blobs and one to four presses, 56 ended
  with a lump torn off. Ten of those had a single press. It also happens on the toaster, but I never
  saw it on the bare counter.

### For the owner to decide

README.md gives both of these as rules, but each falls short of the ticket.

1. **Should the biggest lump survive a dropped crumb?** The ticket says "The lump stays, and I carry
   on with the rest". Rest 45 half-risen blobs on the counter, press four times to plant 22, and hold
   Left and Up. Four blobs drop off for a fifteenth of a second, and the whole lump lets go without
   having torn. After one press, the same pull leaves its lump. In 480 simulated pulls, the planted
   blobs became most of the player's piece 36 times with the biggest lump, and 4 times with the
   usual one. Nearly all of those pulls were upward.
2. **Should pressing again stop short of half?** The ticket says that each further press plants four
   more. 44 blobs plant 11, 15, 19 and 21, and then the button is disabled. Nothing in the page says
   why, and the pause only says "press again for more".

### What I tried, and found nothing else in

- On the rules: 1,200 runs of random steering and pressing, from all over the kitchen and on every
  night. In 900 I looked for dough in the furniture or through a shut gate, and for a false hint at a
  spoon. In 300 I checked the count, the gas, the player's piece and where new blobs were planted,
  apart from the claims. I also settled up to 136 blobs in the basket, and tried the ring, the hood,
  the fridge and the flame with 6 to 136.
- In the page: taps on the very edges of the lump button at 320 px, the keys once it's disabled,
  letting go of the mouse over it, a full storage, and a second tab that plays a worse night. I looked
  at the morning and the pause on small screens.
- I didn't listen to the sounds, or try any browser but Chromium.

## 2027-01-09, a second look, at c486c20

The phones here are Chromium's emulation, and not real ones.

### Bug 1: on a phone, a pinch before the night puts the buttons out of reach for all of it

**Input.** On a touch screen of 390 by 844, spread two fingers on the title's panel, just above "Push
the lid", until the page is zoomed 1.6 times. Tap "Push the lid". Then try to zoom back out.

**The right answer.** The night can be played, either because its buttons are in view or because the
zoom can be undone. README.md has the player press the lump button and the pause button, and the
week's ticket says "It all works by keys, and by touch on a phone".

**What it did.** The night starts, still zoomed. The lump button, Pause, Mute, the gauges and the
order are wholly off the screen, and so is half of the hint. Pinching back at four heights, dragging
and a double tap all left the view just as it was, and the clock ran on. So the player can't leave a
lump for the first gate, pause, or start over. A reload gets back to the title, where a pinch works.

- Zooming in on the morning's small print, and then tapping "Another night", sticks in the same way.
  That time a part of the lump button was still in view, but Pause and the gauges weren't.

### Bug 2: in a low window, "Another night" is below the screen, and can't be scrolled to

**Input.** Set the browser's default font size to 20 px, in a window of 740 by 280, which is about a
phone on its side with the browser's bars showing. Start Thursday, pause, and sleep until morning.

**The right answer.** The button is in view, or can be scrolled to. It's the morning's only way on,
and README.md says that on a small phone just the lower figures have to be scrolled to.

**What it did.** The nights and the order show, but none of the button does, and the wheel doesn't
bring it up. The player has to turn the phone or reload.

- With a font of 24 px, 1 px of it shows at 844 by 340. Upright, at 360 by 640, the button fits, but
  the loaf and the whole verdict get a strip that's 25 px high.
- With the usual 16 px it's only cut short: 28 of its 44 px show at a height of 280, and 13 at 250.
  A swipe doesn't move it.

### For the owner to decide

1. **Should dough that's left alone stay in a spoon's bowl?** The hint says "Go and sit in its bowl",
   but it creeps out, with no press and no steering. On Monday, follow the hints by keys to the second
   spoon. At "Leave a lump here", hold Right for 0.2 seconds more, and let go. After five seconds the
   hint sends you back to the bowl, and after 23 you've dripped off the shelf, down to the counter.
   In 210 simulated waits of 20 seconds, each begun at that hint, 157 ended with the spoon up. On the
   second spoon, 27 of 105 fell off the shelf. Dough stays put on the counter and in the jar. The
   last review's bug was in the same places, but needed a press.
2. **Should the basket end the night while you're steering across it?** On Thursday, "Climb the bread
   bin" leads through the basket, which takes up to two of the 2.5 seconds that end the night. In
   simulation, 29, 39 and 59 blobs that stopped there for one second, and then went on, were baked too
   risen before they got out. The green ring fills, but that hint doesn't warn of it, as the basket's
   other hints do.
3. **Should all of the basket count as the basket?** README.md calls this only tested. In simulation,
   two, three or five blobs that had just come over its left rim lay wholly inside it until dawn, and
   the night ended as one that's found loose, which misses Monday's "any loaf". With six or more it
   counted.

### What I tried, and found nothing else in

- In the page: storage that the browser blocks, and a damaged week, best loaf and Mute together, each
  through a filled Monday and into Tuesday. Eight minutes of random keys until dawn, which didn't slow
  down. The clock at 24 to 240 frames a second. Opposite keys, two mouse buttons, letting go outside
  the window, and Escape again and again. The title, the buttons and the pause at 18 sizes, in two
  sizes of font. The sink and the first tag on phones either way up.
- That real tones start after a key, a click or a tap. I still haven't heard them, or tried any
  browser but Chromium.
- On the rules: Thursday's leaps with late turns, getting out of the sink with 1 to 90 blobs, hanging
  between walls, large lumps staying on their spoons, and a lump merging through the basket's side.
