# Reviews

## 2027-01-09, at 3cf9afa

### Bug: on a spoon, a lump can tear off without any pulling away

**Input.** On Monday, with nothing saved, follow the hints by keys to the first spoon. When the hint
says "Leave a lump here", hold Right for 0.2 seconds more, and rest for two seconds. You're one piece
of 54 blobs. Press Space twice, 0.2 seconds apart, and then touch nothing. This was in Chromium, at
480 by 360 and ten frames a second.

**The right answer.** The button reads "Leave more (20)" for eight seconds, and then the lump lets go
and you're still 54 blobs. README.md says "If you don't pull away within eight seconds, it lets go",
and the ticket says "If they run out, all of it lets go".

**What it did.** After four seconds the gauges read "34 blobs" and "+20", and the button "Leave a
lump". Twelve seconds after the presses, the lump was still apart. So a player who pauses to think
can't add to it any more, and one who waits to call it off has left it to dry.

- With three presses, the button went back to "Leave a lump" after 2.5 seconds.
- The start of the ticket's case 2 does it too. With 60 blobs in the middle of Thursday's first
  spoon, three presses and no steering leave 36 and a lump of 24 after six seconds.
- In 704 simulated waits on the two spoons, with 45 to 84 blobs and one to four presses, 56 ended
  with a lump torn off. Ten of those had a single press. It also happens on the toaster, but I never
  saw it on the bare counter.

### For the owner to decide

README.md gives both of these as rules, but each falls short of the ticket.

1. **Should the biggest lump survive a dropped crumb?** The ticket says "The lump stays, and I carry
   on with the rest". Rest 45 half-risen blobs on the counter, press four times to plant 22, and hold
   Left and Up. Four blobs drop off for a fifteenth of a second, and the whole lump lets go without
   having torn. After one press, the same pull leaves its lump. In 480 simulated pulls, the planted
   blobs became most of the player's piece 36 times with the biggest lump, and 4 times with the
   usual one. Nearly all of those pulls were upward.
2. **Should pressing again stop short of half?** The ticket says that each further press plants four
   more. 44 blobs plant 11, 15, 19 and 21, and then the button is disabled. Nothing in the page says
   why, and the pause only says "press again for more".

### What I tried, and found nothing else in

- On the rules: 1,200 runs of random steering and pressing, from all over the kitchen and on every
  night. In 900 I looked for dough in the furniture or through a shut gate, and for a false hint at a
  spoon. In 300 I checked the count, the gas, the player's piece and where new blobs were planted,
  apart from the claims. I also settled up to 136 blobs in the basket, and tried the ring, the hood,
  the fridge and the flame with 6 to 136.
- In the page: taps on the very edges of the lump button at 320 px, the keys once it's disabled,
  letting go of the mouse over it, a full storage, and a second tab that plays a worse night. I looked
  at the morning and the pause on small screens.
- I didn't listen to the sounds, or try any browser but Chromium.
