# One Missing Pixel

A puzzle about the paint bucket's worst habit. You see a closed outline, but the real one lacks a
few pixels. Pour paint, and all that you learn is how many pixels it filled. Compare that with the
sizes written in the rooms, narrow each leak down with dams, patch it, and watch the picture color
itself in.

It's a web page written in Stet, whose pages are experimental. It has only been tried in Chromium.

    stet run --watch                   # serves it on port 8080
    stet prove --thorough              # proves the claims
    stet test --thorough --scripts     # runs the tests, many of them in Chromium
    stet release                       # writes site/dist, to be served at the top of a site

## How to play

- **Pour** (1): click a room. A room of 40 that leaks into a room of 12 gives 53, since the gap
  fills too.
- **Dam** (2): drag a straight line, anywhere, even along the outline. Click a dam to remove it.
- **Patch** (3): click a pixel. Then press **Color it in**, where patches count and dams don't.

On the board, the arrows and Enter work too, and a finger gets a loupe. There are eight pictures,
with one to four gaps, which are planted at random. Each picture's game is saved in the browser,
and Share copies a link to the same gaps. Afterward, you can watch where each pour really went.

A lower score is better. Each pour costs 1, as does each failed coloring and each patch beyond one
for each gap. Asking the same question twice is free, however its dams were drawn. Halving a wall
makes about par. To beat it, dam the far side into pockets of different sizes, so that one number
says which of them filled.

Gaps that you've already seen still count for a best score, as when you give up, deal new gaps and
then open your old link.

Choosing a pour in the notebook puts its dams back in place of yours. Undo brings yours back, until
you reload or click any picture on the shelf, even the one that you're playing, which ends Undo. Your
patches stay, and if the pour had others, the page says which.

"Do the sums for me" marks the pixels that could still be gaps with a dot, and those that must
include one in pink. It works from the same numbers as you do, and you can turn it off.

**Sizes.** In the game and the editor, sizes are written from the smallest room up, with ties in
reading order. Each has its middle in its room, and keeps an empty row or about a digit's width from
those before it. If its room has no such spot left, it's left out. Pointing at the room still gives
it, and so does holding a finger there, which can then slide off the board to pour nothing. A size
that the loupe would cut in two is hidden meanwhile.

**Phones.** Upright or sideways, the whole board, its tools and the latest pour's number are in sight
together, and the board is as large as that allows. Swipe below the board or beside it for the rest.
Sideways, the board stays where it is, and a pour scrolls its number back. The editor fits in the
same way, and a refusal from "Play it" scrolls into sight.

**Double clicks.** A click or tap that comes within half a second of the last, and within 30 CSS
pixels of it, makes a double click. If that began on a dialog, a menu or a message, or scrolled the
board under the pointer, only its first click counts. In a dialog that stays open, it still selects
a word.

**Two fingers.** A second finger, on the board or off it, calls a gesture off. Nothing is poured,
dammed, patched, drawn or erased until all have lifted and you begin again. The board doesn't zoom.

## Draw your own

**Drawing.** "Draw your own" opens the editor on your one draft, which is blank at first. You can
start from a copy of any picture instead, as it was meant to be. There's a pencil, a straight line,
an eraser and Undo, for mouse, finger or keys, and a switch that dots the places for gaps. The draft
survives a reload, and is only replaced or discarded after a yes. It stays after "Play it" too.

**Rooms.** Choose one in the list or with the Room tool. Each can have a color, and a name of up to
16 characters. The parts of a split room keep its color, and the largest its name. Joined rooms take
both from the largest. Ties go to the first in reading order, and sizes are compared before and
after a whole stroke. Uncolored rooms get varied colors, and an unnamed one is "room 3", counted in
reading order. They're still uncolored and unnamed in a copy.

**Titles and names** may be in any language, and show as plain text. A character is what a reader
sees as one, such as a letter with its accents. Spaces at either end are dropped, though they count
toward a field's limit while you type, and a control character becomes a space. So that a link can't
fill the browser's storage with accents on one letter, there are at most 40 bytes for each character
allowed, which is more than any emoji needs.

A name or title runs in its own direction, and leaves the words and numbers round it in order. A
drawn picture's names show as they were typed, with no "the" before them, even to begin a sentence.

**What can be played.** A place is an ink pixel with exactly two rooms along its edges, so a wall
two pixels thick has none. Gaps go on places, no two share an edge, and each joins rooms that the
other gaps leave apart. "Play it" accepts a picture just when it has a title of 1 to 24 characters,
has 2 to 30 rooms, and some choice of places fits its 1 to 4 gaps. Otherwise it says what's wrong.

**Playing.** An accepted picture joins the shelf and plays like the eight. Its par is gaps × k, for
the smallest whole k of at least 1 where gaps × 2^k is at least its number of places. Its ink,
colors, names and number of gaps never change, so to alter those, draw from a copy. Two pictures
with the same ink, colors, names, title and number of gaps are one, so playing an unchanged copy,
even of one of the eight, goes back to that picture's game. A changed copy has gaps of its own, even
with the same seed. The shelf holds 24 besides the eight, and refuses one more. You can delete any
of the 24, after a yes, with its game and score.

**Renaming.** "Rename", beside "Delete", gives any drawn picture a new title, whether it's yours or a
friend's, and even if the shelf is full. The eight have none. Enter or the button accepts, and Escape
or Cancel changes nothing. The title follows the editor's rules, so an empty one is refused, and the
same one does nothing. Two pictures may share a title, but one that would make this picture the same
as another on the shelf, or as one of the eight, is refused.

It costs nothing. The picture keeps its place, its game with the same gaps, its best score and its
stars, and no other picture changes, nor does the draft. Your other tabs show the new title. A
question that's open in one keeps the title that it was asked with, and still applies to the
picture. Share and "Draw from a copy" use the new title, and the link still gives a friend your
gaps. A link from before keeps the old title and its gaps, so opening it adds that as another
picture, as does playing a draft that has the old title.

**Sharing.** The link to a drawn picture holds all of it, after the `#`, which a browser sends to no
server. Opening it puts the picture on the shelf with the same gaps, and asks first if work would be
lost. If it's cut short or holds something that the editor would refuse, the page says that it can't
be read, and changes nothing. So it does for any link with an unknown picture or a bad seed. A link
to one of the eight ends in its seed, as it always has, so one that loses some digits is another
deal.

## The rules that it keeps

These are **proved**, for any outline, gaps and moves. A proof says nothing of a call that panics or
never ends.

| Rule | Where, in site/src |
|-|-|
| Paint spreads only through shared edges, and fills every pixel that it can reach that way. | `fill` in flood.stet |
| Every area in a game's record is the exact count for the hidden drawing, with that pour's dams and patches. A pour on an open pixel always gets its answer. | `Game` in game.stet |
| The sizes worked out for the rooms, and for the parts that dams cut off, are exact, and each label is inside its own. | `Regions` in regions.stet, and `labels_for` in labels.stet |
| The spaces given to the sizes are apart from each other and within the board's sides, each with its middle in its own room. No room has two. One is only left out if every pixel of its room is too near a side, or the size of a room that's no larger. | `labels_for` |
| Every gap is a pixel of the outline with just two rooms beside it. It leaks until it or a pixel beside it is patched. | `Puzzle` in puzzle.stet, and proofs/puzzle.stet |
| No two gaps share an edge, or are between the same rooms. Planting never chooses any that would. | The same, and `choose_gaps` in planting.stet |
| No dam, patch or pour alters the hidden drawing. Pouring and coloring in leave the dams and patches as they were. | `Game.play` |
| A dam runs unbroken from one of its ends to the other. | `Dam.pixels` in marks.stet |
| Coloring in wins just when the patches keep every room from every other, wherever they are and however many. Patching the gaps always does. A game ends only by that, or by giving up. | `Game.play`, and proofs/puzzle.stet |
| The score is one for each new pour, each failed coloring with new patches, and each spare patch. A pour isn't new if an earlier one had the same pixels covered, by dams or patches, and a spot in the same visible area. | `Game.play`, `Game.score` and `Marks.toggle_patch` |
| With any winning patches, every unpatched pixel of a room is given that room's color and no other. No unpatched gap is left blank. | `color_in` in coloring.stet |
| Until it's over, a game tells nothing of where its gaps are but each pour's number, and that a coloring failed. | proofs/game.stet, which lists the methods of `Game` by hand |
| Saving a game leaves its picture with the lower of its best score and the score just won. It changes no other picture's score or game. Only a won game has a score to save. | `Album.keep` in album.stet, `Portfolio.keep` in portfolio.stet, and `Game.winning_score` |
| A draft is accepted just when it has a title, 2 to 30 rooms, and enough places for its gaps, as "What can be played" says. The picture has the draft's ink and number of gaps. A refusal's count of rooms, or of the most gaps that fit, is exact. | `Draft.finish` in draft.stet, `faults_of` in design.stet, and proofs/planting.stet |
| A drawn picture that was accepted, from the editor, a link or a save, gets exactly its number of gaps with every seed. The rules above then hold of it, so it can be won. | `Design` and `every_seed_plants_its_gaps` in design.stet, and `Deal.start` |
| The code that stands for a drawn picture in a link or a save reads back as that same picture. | `reads_back` in design.stet |
| A stroke inks or erases just the pixels that it's given. Inking never changes the color that was chosen for a pixel that it leaves open. | `Sketch.stroke` in sketch.stet |
| There are never more than 24 drawn pictures, and one is refused only if it's new and there are 24. Adding one again changes nothing. Adding or deleting one changes no other drawn picture's game or best score. Saving a game doesn't bring a deleted picture back. | `Portfolio` in portfolio.stet |
| A drawn picture is renamed just when the new title is allowed, and wouldn't make it the same as another on the shelf or one of the eight. A refusal, or the same title, changes nothing. | `Portfolio.rename` |
| Renaming never adds, drops or moves a picture, and changes no other drawn one. The picture keeps its ink, colors, names and best score, and its saved game keeps its gaps and moves. | The same, and `those_have_the_same_gaps` in deal.stet |
| Delete only acts after a yes. So does replacing or discarding the draft, unless it's blank. | app.stet, and `confirm` and `confirm_draft` in dealer.stet |
| Give up only acts after a yes. So do New gaps and a link to other gaps, unless the game is over or has no dam, patch, pour or failed coloring. | app.stet, `confirm` in dealer.stet, and `Game.has_work_to_lose` |

The **compiler checks** the other claims in app.stet. The page only plants gaps to load a game, and
only plays a move to load one or to save that move. So the code that draws can't work the gaps out
again from the seed, or try a pour on a copy of the game. Every yes-or-no question goes through
dealer.stet, and only Delete calls the function that deletes a picture.

The proofs stop at those functions. These are **only tested**:

- That the page gives them the right values and shows their answers. That includes the walls that
  it colors in with, the picture and score that it saves, and the picture that it renames.
- That a yes applies only to the picture, game or draft that you were asked about, and does nothing
  if another tab has since begun a new game or changed the draft. The proofs say only that some
  question got a yes, and nothing of its words.
- That nothing else throws away a game, a drawn picture or the draft.
- Which titles and names are allowed, and how what you type is cut to the limit and trimmed. The
  proofs take that code on trust, so they don't say that a title is the one that you typed.
- That an unpatched gap gets the color of one of its rooms.
- That a size is drawn within the space that it's given, and which of two equal rooms goes without.
- That all the page draws and says keeps the secret. secret.tests plays two sets of gaps that give
  the same numbers, side by side. After each step, it compares the words, and the colors round the
  gaps and in each room. At the end, it compares the middle of every pixel, and each element's
  classes and labels.
- That the dots never rule out a real gap, that pink always includes one, that one of the sums is
  the true one, and that following them wins. That's tried in pockets round the gaps, and on every
  puzzle of a small drawing. If a maze of dams allows too many sums, the page says so, and that pour
  adds no clue.
- That a dam is straight, and holds paint at any angle.
- That each of the eight has places for its gaps, and that each gap joins rooms which all the other
  gaps leave apart. The proof counts pools of rooms, and planting.tests compares that with paint, by
  trying every choice of places in small scribbles.
- That links and saves keep their meaning. deal.tests pins the outline of each of the eight and its
  gaps for 300 seeds, and some drawn pictures' gaps. album.tests plays back an old save, and
  packing.tests reads an old code.
- That a link carries its code and seed whole, and a renamed picture's gaps too, and that one which
  is cut short or holds something that the editor would refuse changes nothing.
- That renaming leaves the draft alone, and that this tab and the others go on with the same game
  under the new title.
- That a copy's gaps have nothing to do with its original's, that an unchanged copy is the same
  picture, and that drawing, deleting and receiving leave the games of the eight alone.
- Which room gets a name when rooms are split or joined, the color of joined rooms, that "Play it"
  keeps the draft's names and colors, and that a pencil's moves are joined up.
- That a right-to-left name or title is set apart wherever it shows. The tests look for the marks
  that do this, and leave the order on the screen to the browser.
- That it all fits a phone, in emulated windows from 320 by 454 to 956 by 440.
- That a double click on any button of a dialog or a menu does just what one click does, and that a
  touch with more than one finger changes nothing.
- Reading a picture's file, the stars and par, gestures and keys, and the browser's storage.

Four things are **checked at run time**, and panic if they fail: that a picture's file is a drawing,
that a deal of one of the eight has found places for all its gaps, that some sum fits each pour, and
that a draft's title and names are within their limits once they've been tidied.

The gaps come from a seed that's in the link and in the browser's storage, so a programmer could
work them out, or edit a saved best score.

## The code

In site/src, the rules are plain functions, from grid.stet up to game.stet. sums.stet and
clues.stet do the deduction. session.stet holds the game, and hand.stet the gesture. staging.stet
turns those into a scene, which painter.stet draws. double_clicks.stet stops a stray second click
before anything hears it. A name or title that's shown goes in a `<bdi>`, or through `isolate` in
wording.stet.

Each picture is a text file in pictures/, with a row in gallery.stet. Links and saved games keep only
a seed, so editing a picture's outline or planting.stet would move their gaps, and deal.tests fails
if it does. Add a new picture instead.

A `Picture` is one of those eight classics, or a `Design` that someone drew. In the editor,
studio.stet holds the draft and pen.stet the stroke, and the rules are in sketch.stet, draft.stet
and design.stet. surface.stet is the canvas that the game and the editor share. The album, the drawn
pictures and the draft are each saved under a key of their own.

A drawn picture's gaps depend on its checksum, which takes in its title. So a game whose picture has
been renamed keeps the checksum that it was dealt with, and its link is `/?seed=N#checksum.code`.
Other tabs find a renamed picture by an id in portfolio.stet. A tab that still runs the page from
before renaming knows of neither, and would move a renamed picture's gaps if it saved a drawn one.

The page uses Stet's look, icons, dialogs, menus, toasts, tooltips, shortcuts and undo. It leaves
out extra/zoomable and extra/gestures, since they take a drag to mean a pan, and here it draws. It
leaves out extra/data_table too, since the notebook and the rooms are lists of buttons in a fixed
order.
