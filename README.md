# One Missing Pixel

A puzzle about the paint bucket's worst habit. You see a closed outline, but the real one lacks a
few pixels. Pour paint, and all that you learn is how many pixels it filled. Compare that with the
sizes written in the rooms, narrow each leak down with dams, patch it, and watch the picture color
itself in.

It's a web page written in Stet, whose pages are experimental. It has only been tried in Chromium.

    stet run --watch                   # serves it on port 8080
    stet prove --thorough              # proves the claims
    stet test --thorough --scripts     # runs the tests, many of them in Chromium
    stet release                       # writes site/dist, to be served at the top of a site

## How to play

- **Pour** (1): click a room. A room of 40 that leaks into a room of 12 gives 53, since the gap
  fills too.
- **Dam** (2): drag a straight line, anywhere, even along the outline. Click a dam to remove it.
- **Patch** (3): click a pixel. Then press **Color it in**, where patches count and dams don't.

On the board, the arrows and Enter work too, and a finger gets a loupe. There are eight pictures,
with one to four gaps, which are planted at random. Each picture's game is saved in the browser,
and Share copies a link to the same gaps. Afterward, you can watch where each pour really went.

A lower score is better. Each pour costs 1, as does each failed coloring and each patch beyond one
for each gap. Asking the same question twice is free. Halving a wall makes about par. To beat it,
dam the far side into pockets of different sizes, so that one number says which of them filled.

"Do the sums for me" marks the pixels that could still be gaps with a dot, and those that must
include one in pink. It works from the same numbers as you do, and you can turn it off.

## The rules that it keeps

These are **proved**, for any outline, gaps and moves:

| Rule | Where, in site/src |
|-|-|
| Paint spreads only through shared edges, and fills every pixel that it can reach that way. | `fill` in flood.stet |
| Every area in a game's record is the exact count for the hidden drawing, with that pour's dams and patches. A pour on an open pixel always gets its answer. | `Game` in game.stet |
| The sizes worked out for the rooms, and for the parts that dams cut off, are exact. | `Regions` in regions.stet |
| Every gap is a pixel of the outline with different rooms beside it. It leaks until it or a pixel beside it is patched. | `Puzzle` in puzzle.stet, and proofs/puzzle.stet |
| No dam, patch or pour alters the hidden drawing. | `Game.play` |
| Coloring in wins just when the patches keep every room from every other, wherever they are and however many. Patching the gaps always does. | `Game.play`, and proofs/puzzle.stet |
| Recording a game never loses a best score, or makes one worse. | `Album.keep` in album.stet |

These are **only tested**:

- Which pixels a dam covers, and that a dam holds paint at any angle.
- That each picture has places for its gaps, and that each gap joins rooms which the other gaps
  leave apart. So no two gaps are between the same rooms.
- That the dots never rule out a real gap, that pink always includes one, and that following them
  wins. If a maze of dams allows too many sums, the page says so, and that pour adds no clue.
- The score, the stars and par.
- All that the page draws and says, its gestures and keys, saving, and links.

The gaps come from a seed that's in the link and in the browser's storage, so they're hidden from
a player but not from a programmer.

## The code

In site/src, the rules are plain functions, from grid.stet up to game.stet. sums.stet and
clues.stet do the deduction. session.stet holds the game, and hand.stet the gesture. staging.stet
turns those into a scene, which painter.stet draws. Each picture is a text file in pictures/, with
a row in gallery.stet. Links and saved games keep only a seed, so editing a picture or
planting.stet moves their gaps.

The page uses Stet's look, icons, dialogs, toasts, tooltips, shortcuts and undo. It leaves out
extra/zoomable and extra/gestures, since they take a drag to mean a pan, and here it draws a dam.
It leaves out extra/data_table too, since the notebook is a list of buttons in a fixed order.
