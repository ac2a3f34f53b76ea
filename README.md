# The Starter Gets Out

Someone left the lid loose. Ooze a sourdough starter across a night kitchen to the proving basket,
growing on spilled flour and leaving lumps of yourself behind to get through. Morning shows the
trail, and the loaf that it would have made.

It's a web page on a 2D canvas, written in Stet. Stet's pages are experimental, and this one has
only been tried in Chromium.

    stet run --watch    # serves it, and prints the address
    stet test           # runs the tests, some of them in Chromium
    stet prove          # proves the claims
    stet release        # writes the site to site/dist

## How to play

| To | Do this |
|-|-|
| Ooze | Press and hold where you want to go, or use the arrow keys or WASD |
| Cling | Aim up at a wall or a shelf. You hold on until the ring over you runs out |
| Leave a lump | Press Space or the button, and then pull away until the neck tears |
| Pause, give up or start over | Press Escape, P or the pause button |

Warmth makes you tall and light, and a fall knocks the gas out. Enough dough on a spoon lifts a
gate. A ring beyond each gate latches it, so that you can go back for your lump.

There are three rosettes: for reaching the basket, for weighing 720 g, and for rising to 75%. The
browser remembers your best loaf, by rosettes and then by weight, and whether you muted the sound.

## The rules that it keeps

These are proved for every input. The claims are in site/src/rules.

- **The dough is a whole number of blobs, which changes only by feeding or drying out.** The count
  is always what was in the jar, plus what was fed, less what dried. Each blob that's fed uses up
  one pinch of spilled flour. Only a blob that has dried out is removed, and each leaves a crust.
- **After a split, the player has the largest piece.** No piece is ever larger than the one that's
  marked as the player's. That the controls move that piece and no other is only tested.
- **Pieces that touch merge, with all their dough and gas kept.** Blobs that touch are always in one
  piece, and a piece never spans a gap. Moving, which is how pieces meet and tear, changes no blob's
  gas or flour. How near counts as touching, and adding up a piece's gas, are only tested.
- Once morning has come, time passing changes nothing.
- Of your old best and a new loaf, the one that's chosen is never worse than the old best. Saving
  it is only tested.

These are only tested:

- How the dough moves: crawling, pouring, squeezing, clinging, tearing, and staying out of the
  furniture under random play.
- Where it gains and loses gas, how fast it dries, and how the spoons and gates work.
- That the kitchen can be crossed, and all of its flour reached, well before dawn. One test plays a
  whole night in the page by following the hints.
- The controls, the gauges, the morning's figures, and that the buttons fit on a phone. Tests read
  some pixels of the dough, a lump, the trail and the loaf.

The rest of the picture, including the numbers under the spoons, was only checked by eye. Nobody
has listened to the sounds.

## Where the brief was silent

- The night lasts eight minutes, from ten until six. It ends sooner if you stay in the basket, or
  dry out altogether.
- The player has the largest piece of all. If you shrink below a lump that you left earlier, you
  become that lump. A tie doesn't move you to another piece.
- Only the player's piece eats, and only it goes into the loaf. A blob is 8 g. Fresh flour has no
  gas, so eating lowers the rise a little.
- A lump loses its blobs to the air between half a minute and two and a half minutes after it's
  left. The player's piece only dries in the flame.
- A lump is a quarter of your dough. On a spoon it's what the spoon needs and four blobs more, but
  always less than half of you. If you don't pull away within eight seconds, it lets go.

## The code

- site/src/rules has the game, with no vars or views. shape.stet finds the pieces, dough.stet
  counts the blobs, and night.stet runs a tick. The physics in flow.stet and muscle.stet can only
  propose where blobs go, so it can't make or lose any.
- site/src/art draws it. Everything is painted in daylight, and light.stet lays the night over that.
- site/src has the page: the frame loop in game.stet, the controls, the menus and the morning.

It uses Stet's look, dialog, shortcuts and icons. It leaves out toasts, because a hint belongs to a
place and has to stay for as long as the dough is there, where a toast goes by a timer. It leaves
out the shortcuts' help sheet, because most of the controls are held and not pressed.
