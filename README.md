# One Missing Pixel

One Missing Pixel is a puzzle about the paint bucket's worst habit. You see a closed outline, but
the real one lacks a few pixels, which are its gaps. You pour paint, and all that you learn is how
many pixels it filled. You compare that with the sizes written in the rooms, narrow each leak down
with dams, patch it, and watch the picture color itself in.

It comes with eight pictures, and you can draw your own and send them to a friend. It's a web page
with no server, written in Stet, whose pages are experimental. It has only been tried in Chromium.

## Play one game

You need Stet, and node 22.15 or later. Run this command in the project's folder:

    stet run

Then open <http://127.0.0.1:8080/?picture=toadstool&seed=5>. That's the toadstool, with one gap. A
pixel is written as (column, row), counted from 1, and the caption under the board says which one
you're pointing at.

1. **Pour** is already chosen, so click in the toadstool's cap, at (21, 20). The cap holds 281
   pixels, but the paint fills 974. The page does the sum, "974 = 281 + 692 (sky) + 1 gap", and
   turns the wall between the cap and the sky pink.
2. Choose **Dam**. Drag from (20, 1) to (20, 5), and then from (24, 1) to (24, 5). That cuts off a
   pocket of sky, which holds 12.
3. Choose **Pour**, and click in the pocket, at (22, 2). The paint fills 294, so the gap is one of
   the three pixels under the pocket.
4. Choose **Dam**, and drag from (21, 5) to (22, 5) to cover two of them. Choose **Pour**, and click
   (22, 2) again. The paint still fills 294, so the gap is the third, and it gets a ring.
5. Choose **Patch**, click (23, 5), and press **Color it in**.

The picture colors itself in, and the page says "Watertight!" and "You scored 3, which is 4 under
par." You can go on with "Next picture", or play this example again by pressing "New gaps" and
opening the link once more.

## What is proved, and what is only tested

The first of these commands proves the claims. The second runs the tests, many of them in Chromium.

    stet prove --thorough
    stet test --thorough --scripts

### Proved

These rules are proved for any outline, gaps and moves. A proof says nothing of a call that panics
or never ends.

| Rule | Where, in site/src |
|-|-|
| Paint spreads only through shared edges, and fills every pixel that it can reach that way. | `fill` in flood.stet |
| Every area in a game's record is the exact count for the hidden drawing, with that pour's dams and patches. A pour on an open pixel always gets its answer. | `Game` in game.stet |
| The sizes worked out for the rooms, and for the parts that dams cut off, are exact, and each is written inside its own. | `Regions` in regions.stet, and `labels_for` in labels.stet |
| The spaces given to the sizes are apart from each other and within the board's sides, each with its middle in its own room. No room has two. One is only left out if every pixel of its room is too near a side, or the size of a room that's no larger. | `labels_for` |
| Every gap is a pixel of the outline with just two rooms beside it. It leaks until it or a pixel beside it is patched. | `Puzzle` in puzzle.stet, and proofs/puzzle.stet |
| No two gaps share an edge, or are between the same rooms. Planting never chooses any that would. | The same, and `choose_gaps` in planting.stet |
| No dam, patch or pour alters the hidden drawing. Pouring and coloring in leave the dams and patches as they were. | `Game.play` |
| A dam runs unbroken from one of its ends to the other. | `Dam.pixels` in marks.stet, and `line_between` in lines.stet |
| Coloring in wins just when the patches keep every room from every other, wherever they are and however many. Patching the gaps always does. A game ends only by that, or by giving up. | `Game.play`, and proofs/puzzle.stet |
| The score is one for each new pour, each failed coloring with new patches, and each spare patch. A pour isn't new if an earlier one had the same pixels covered, by dams or patches, and a spot in the same visible area. | `Game.play`, `Game.score` and `Marks.toggle_patch` |
| With any winning patches, every unpatched pixel of a room is given that room's color and no other. No unpatched gap is left blank. | `color_in` in coloring.stet |
| Until it's over, a game tells nothing of where its gaps are but each pour's number, and that a coloring failed. | proofs/game.stet, which lists the methods of `Game` by hand |
| Saving a game leaves its picture with the lower of its best score and the score just won. It changes no other picture's score or game. Only a won game has a score to save. | `Album.keep` in album.stet, `Portfolio.keep` in portfolio.stet, and `Game.winning_score` |
| A draft is accepted just when it has a title, 2 to 30 rooms, and enough places for its gaps, as [What can be played](#what-can-be-played) says. The picture has the draft's ink and number of gaps. A refusal's count of rooms, or of the most gaps that fit, is exact. | `Draft.finish` in draft.stet, `faults_of` in design.stet, and proofs/planting.stet |
| A drawn picture that was accepted, from the editor, a link or a save, gets exactly its number of gaps with every seed. The rules above then hold of it, so it can be won. | `Design` and `every_seed_plants_its_gaps` in design.stet, and `Deal.start` |
| The code that stands for a drawn picture in a link or a save reads back as that same picture. | `reads_back` in design.stet |
| A stroke inks or erases just the pixels that it's given. Inking never changes the color that was chosen for a pixel that it leaves open. | `Sketch.stroke` in sketch.stet |
| There are never more than 24 drawn pictures, and one is refused only if it's new and there are 24. Adding one again changes nothing. Adding or deleting one changes no other drawn picture's game or best score. Saving a game doesn't bring a deleted picture back. | `Portfolio` in portfolio.stet |
| A drawn picture is renamed just when the new title is allowed, and wouldn't make it the same as another on the shelf or one of the eight. A refusal, or the same title, changes nothing. | `Portfolio.rename` |
| Renaming never adds, drops or moves a picture, and changes no other drawn one. The picture keeps its ink, colors, names and best score, and its saved game keeps its gaps and moves. | The same, and `those_have_the_same_gaps` in deal.stet |
| Delete only acts after a yes. So does replacing or discarding the draft, unless it's blank. | app.stet, and `confirm` and `confirm_draft` in dealer.stet |
| Give up only acts after a yes. So do New gaps and a link to other gaps, unless the game is over or has no dam, patch, pour or failed coloring. | app.stet, `confirm` in dealer.stet, and `Game.has_work_to_lose` |

The compiler checks the other claims in app.stet. The page only plants gaps to load a game, and only
plays a move to load one or to save that move. So the code that draws can't work the gaps out again
from the seed, or try a pour on a copy of the game. Every move goes through moves.stet, and only
session.stet saves one. Every yes-or-no question goes through dealer.stet, and only Delete calls the
function that deletes a picture.

### Only tested

The proofs stop at those functions, so the following are only tested.

- The page gives those functions the right values and shows their answers. That includes the walls
  that it colors in with, the picture and score that it saves, and the picture that it renames.
- A yes applies only to the picture, game or draft that you were asked about, and does nothing if
  another tab has since begun a new game or changed the draft. The proofs say only that some
  question got a yes, and nothing of its words.
- Nothing else throws away a game, a drawn picture or the draft.
- The right titles and names are allowed, and what you type is cut to the limit and trimmed. The
  proofs take that code on trust, so they don't say that a title is the one that you typed.
- An unpatched gap gets the color of one of its rooms.
- A size is drawn within the space that it's given, and of two equal rooms the later goes without.
- All that the page draws and says keeps the secret. secret.tests plays two sets of gaps that give
  the same numbers, side by side. After each step, it compares the words, and the colors round the
  gaps and in each room. At the end, it compares the middle of every pixel, and each element's
  classes and labels.
- The dots never rule out a real gap, pink always includes one, one of the sums is the true one, and
  following them wins. That's tried in pockets round the gaps, and on every puzzle of a small
  drawing.
- A dam is straight, and holds paint at any angle.
- Each of the eight has places for its gaps, and each gap joins rooms which all the other gaps leave
  apart. The proof counts pools of rooms, and planting.tests compares that with paint, by trying
  every choice of places in small scribbles.
- Links and saves keep their meaning. deal.tests pins the outline of each of the eight and its gaps
  for 300 seeds, and some drawn pictures' gaps. old_saves.tests pins the text of each save,
  album.tests and portfolio.tests play back older ones, and packing.tests reads an old code.
- A link carries its code and seed whole, and a renamed picture's gaps too. One that's cut short or
  holds something that the editor would refuse changes nothing.
- Renaming leaves the draft alone, and every tab goes on with the same game under the new title.
- A copy's gaps have nothing to do with its original's, and an unchanged copy is the same picture.
  Drawing, deleting and receiving leave the games of the eight alone.
- The right room gets a name when rooms are split or joined, and joined rooms get the right color.
  "Play it" keeps the draft's names and colors, and a pencil's moves are joined up.
- A right-to-left name or title is set apart wherever it shows. The tests look for the marks that do
  this, and leave the order on the screen to the browser.
- Everything fits a phone, in emulated windows from 320 by 454 to 956 by 440, and the layout changes
  at the sizes given below.
- A double click on any button of a dialog or a menu does just what one click does, and a touch with
  more than one finger changes nothing.
- A picture's file is read correctly, the stars and par are right, and the gestures, the keys and
  the browser's storage work.

### Checked as it runs

The page checks four things as it runs, and panics if one fails. A picture's file has to be a
drawing, a deal of one of the eight has to find places for all its gaps, and some sum has to fit
each pour. A draft's title and names have to be within their limits once they've been tidied.

Nothing stops a programmer from cheating. The gaps come from a seed that's in the link and in the
browser's storage, so they could work the gaps out, or edit a saved best score.

## The rules of a game

### Tools

Each picture has one to four gaps, which are planted at random.

- **Pour** (key 1) fills the room that you click. A room of 40 that leaks into a room of 12 gives
  53, since the gap fills too.
- **Dam** (key 2) draws a straight line wherever you drag, even along the outline. Clicking a dam
  removes it.
- **Patch** (key 3) covers the pixel that you click. When you press **Color it in**, patches count
  and dams don't.

Once a game is over, you can choose a pour in the notebook to watch where it really went.

### Score

A lower score is better. Each pour costs 1, as does each failed coloring and each patch beyond one
for each gap. Asking the same question twice is free, however its dams were drawn. Gaps that you've
already seen still count for a best score, as when you give up, deal new gaps and then open your old
link.

Halving a wall makes about par. To beat it, dam the far side into pockets of different sizes, so
that one number says which of them filled.

### The notebook and Undo

Choosing a pour in the notebook puts its dams back in place of yours. Your patches stay, and if the
pour had others, the page says which. Undo brings your dams back. It ends when you reload or click
any picture on the shelf, even the one that you're playing.

### Sums

"Do the sums for me" marks the pixels that could still be gaps with a dot, and those that must
include one in pink. It works from the same numbers as you do, and you can turn it off. If a maze of
dams allows too many sums, the page says so, and that pour adds no clue.

### Sizes

In the game and the editor, sizes are written from the smallest room up, with ties in reading order.
Each has its middle in its room, and keeps an empty row or about a digit's width from those before
it. If its room has no such spot left, it's left out. Pointing at the room still gives it, and so
does holding a finger there.

## The rules for your own pictures

### Drawing

"Draw your own" opens the editor on your one draft, which is blank at first. You can start from a
copy of any picture instead, as it was meant to be. There's a pencil, a straight line, an eraser and
Undo, and a switch that dots the places for gaps. The draft survives a reload and "Play it", and is
only replaced or discarded after a yes.

### Rooms

You choose a room in the list or with the Room tool, and can give it a color and a name. The parts
of a split room keep its color, and the largest keeps its name. Joined rooms take both from the
largest. Ties go to the first in reading order, and sizes are compared before and after a whole
stroke. Uncolored rooms get varied colors, and an unnamed one is "room 3", counted in reading order.
They're still uncolored and unnamed in a copy.

### Titles and names

A title has 1 to 24 characters, and a room's name has up to 16. They may be in any language, and
show as plain text. A character is what a reader sees as one, such as a letter with its accents.
Spaces at either end are dropped, though they count toward a field's limit while you type, and a
control character becomes a space. So that a link can't fill the browser's storage with accents on
one letter, there are at most 40 bytes for each character allowed, which is more than any emoji
needs.

A name or title runs in its own direction, and leaves the words and numbers round it in order. A
drawn picture's names show as they were typed, with no "the" before them, even to begin a sentence.

### What can be played

A place is an ink pixel with exactly two rooms along its edges, so a wall two pixels thick has none.
Gaps go on places, no two share an edge, and each joins rooms that the other gaps leave apart. "Play
it" accepts a picture just when it has a title, has 2 to 30 rooms, and some choice of places fits
its 1 to 4 gaps. Otherwise it says what's wrong.

### The shelf

An accepted picture joins the shelf and plays like the eight. Its par is gaps × k, for the smallest
whole k of at least 1 where gaps × 2^k is at least its number of places. Its ink, colors, names and
number of gaps never change, so to alter those, draw from a copy.

Two pictures with the same ink, colors, names, title and number of gaps are one. So playing an
unchanged copy, even of one of the eight, goes back to that picture's game. A changed copy has gaps
of its own, even with the same seed.

The shelf holds 24 pictures besides the eight, and refuses one more. You can delete any of the 24,
after a yes, with its game and score.

### Renaming

"Rename", beside "Delete", gives any drawn picture a new title, whether it's yours or a friend's,
and even if the shelf is full. The eight can't be renamed. Enter or the button accepts, and Escape,
Cancel or the same title changes nothing. An empty title is refused. Two pictures may share a title,
but a title is refused if it would make this picture the same as another on the shelf, or as one of
the eight.

Renaming costs nothing. The picture keeps its position on the shelf, its game with the same gaps,
its best score and its stars. No other picture changes, and nor does the draft. Share and "Draw from
a copy" use the new title. A link from before keeps the old title and its gaps, so opening it adds
that as another picture, as does playing a draft that has the old title.

## The rules for saves and links

Each picture's game is saved in the browser. Your other tabs show a renamed picture's new title. A
question that's open in one keeps the title that it was asked with, and still applies to the
picture.

Share copies a link that gives a friend your gaps, even if you've renamed the picture. The link to a
drawn picture holds all of it, after the `#`, which a browser sends to no server. Opening a link
puts its picture on the shelf, and asks first if work would be lost.

The page says that a link can't be read, and changes nothing, if it has an unknown picture or a bad
seed, is cut short, or holds something that the editor would refuse. But a link to one of the eight
ends in its seed, so one that only loses some of those digits is another deal.

## The rules for the mouse, keys and fingers

The game and the editor work with a mouse, a finger or the keys. On the board, the arrows move and
Enter uses the tool.

### Fingers

A finger gets a loupe, and can slide off the board to pour nothing. A size that the loupe would cut
in two is hidden meanwhile. The board doesn't zoom. A second finger, on the board or off it, calls a
gesture off, and nothing is poured, dammed, patched, drawn or erased until all have lifted and you
begin again.

### Double clicks

A click or tap that comes within half a second of the last, and within 30 CSS pixels of it, makes a
double click. If that began on a dialog, a menu or a message, or scrolled the board under the
pointer, only its first click counts. In a dialog that stays open, it still selects a word.

### Phones and small windows

A window is small if it's under 896 CSS pixels wide, or under 992 wide and under 480 high. A small
one is sideways if it's at least 480 wide, and more than 5/4 as wide as it's high. A larger window
has the shelf, the board and the panel side by side.

On a phone, upright or sideways, the whole board, its tools and the latest pour's number are in
sight together, and the board is as large as that allows. You swipe below the board or beside it for
the rest. Sideways, the board stays where it is, and a pour scrolls its number back. The editor fits
in the same way, and a refusal from "Play it" scrolls into sight.

## The code

`stet run --watch` rebuilds the page as you edit it. `stet release` writes it to site/dist, which
has to be served at the top of a site. These files are in site/src, and end in .stet.

| Subject | Files |
|-|-|
| The rules of a game, as plain functions | grid, lines, flood, regions, marks, puzzle, planting, game, coloring and stars, with their longer proofs in proofs/ |
| The deduction, and the words for it | sums, clues, coach, report and naming |
| Pictures, which are one of the eight or a `Design` that someone drew | picture, drawing, gallery, design, packing and wording |
| Which gaps a picture gets, and the link to them | deal and links |
| What's saved | album for the eight, portfolio for drawn pictures, lineup for the shelf's order, and saves for the browser's storage |
| The game that's being played | session for its picture and state, moves for the moves and Undo, playback and flow for the paint's timing, and hand for the gesture |
| Beginning and ending a game, and asking first | dealer |
| What another tab can change | other_tabs |
| The editor | sketch and draft for the rules, studio for the draft, and pen for the stroke |
| The canvas | staging works out a scene, with labels and hearts for the sizes, and painter draws it on the surface that board and editor share |
| The other views | app, toolbar, shelf, sidebar, panel, draft_panel, ending, star_row, renamer and help |
| Keys and stray clicks | commands, and double_clicks, which stops a stray second click before anything hears it |

A view's styles are in the .css file of the same name. site/layouts.css has the three layouts, and
says when each applies. A name or title that's shown goes in a `<bdi>`, or through `isolate` in
wording.stet.

Tests are in the .tests file of their subject, and count pixels from 1, as the page does. They share
helpers.tests for grids and deals, samples.tests for pictures and links, and player.tests for
working the page. Some spec functions and slow models look like copies of the code that they check.
They're kept apart from it so that one slip can't change both.

### Keeping links and saves working

Each of the eight is a text file in pictures/, with a row in gallery.stet. Links and saved games
keep only a seed, so editing a picture's outline or planting.stet would move their gaps, and
deal.tests fails if it does. Add a new picture instead.

A drawn picture's gaps depend on its checksum too, which takes in its title. So the `Shuffle` of a
game whose picture has been renamed keeps the checksum that it was dealt with, and its link is
`/?seed=N#checksum.code`. Other tabs find a renamed picture by the id in its `Bookmark`. A tab that
still runs the page from before renaming knows of neither, and would move a renamed picture's gaps
if it saved a drawn one.

The album, the drawn pictures and the draft are each saved under a key of their own.

### Stet's own parts

The page uses Stet's look, icons, dialogs, menus, toasts, tooltips, shortcuts and undo. It leaves
out extra/zoomable and extra/gestures, since they take a drag to mean a pan, and here it draws. It
leaves out extra/data_table too, since the notebook and the rooms are lists of buttons in a fixed
order.
