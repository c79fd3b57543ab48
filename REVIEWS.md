# Reviews

## 2027-01-09, at cf8619f (after Rename)

Pixels are (column, row), counted from 1. The square is four lines round the corners (11, 11) and
(20, 20).

### Bugs, worst first

**1. With room names in Hebrew or Arabic, the sum on the screen gives the wrong number of gaps.**

- Input: draw the square, and a line from (14, 11) to (14, 20). Name the three rooms שמים, ראש and
  גוף, in the list's order. Give it a title and 2 gaps, press "Play it", and pour at (12, 15).
- Right answer: `1558 = 16 + 1500 (NAME) + 40 (NAME) + 2 gaps`, as it reads with English names.
  README.md allows names in any language, and the player reasons from this line.
- What it did: from left to right, the screen reads `1558 = 16 + 1500 (NAME) + 2 + (NAME) 40 gaps`.
  So it says "40 gaps" in a picture that has 2, and the room's size has changed places with that
  count. It's the same with سماء, رأس and جسم. The element's text is in the right order, so this
  only shows in a screenshot, or in where the words are drawn.
- The caption under the board is turned round too. Pointing at (12, 15) shows `(15 ,12) 16 ,NAME`.

**2. An open Delete question keeps the old title after a rename, and so can name the wrong picture.**

- Input: have two different pictures called "Cat". Make a pour on one and press Delete. While the
  question is open, rename that picture to "Keeper" in a second tab. Go back to the first tab.
- Right answer: the question says that "Keeper" will be gone. The ticket says that the new title
  shows wherever the old one did, in other tabs too, and a yes here can't be undone.
- What it did: the heading behind it says "Keeper", but the question still says "“Cat” will be gone
  from the shelf", when the only Cat is the other picture. "Delete it" deletes Keeper and its game,
  and Cat stays.

### For the owner to decide

Each of these was seen, and may be as intended.

- **Links from before and after a rename make two pictures with the same gaps.** Share "Bxo", rename
  it "Box", and share again. A friend who opens both has two pictures, and giving one up shows the
  other's gaps. It's the same if you open your own old link. README.md gives this rule, but the
  ticket for drawing said that receiving one picture never reveals another's gaps.
- **Rolling the site back to before Rename moves a renamed game's gaps, with no message.** Win a
  picture, rename it, and make a pour on any other drawn picture in the older page (0c07621). Back
  in today's page, the won game is unwon and says "These patches still leak". Its best score stays.
  An older tab that was merely left open did no harm, since it was refused when it tried to save.
- **The title's field cuts from the end, and counts spaces that will be dropped.** Two spaces and
  the 24 letters from a to x give a title that ends at v, in Rename and in the editor. Typing a
  letter into the middle of a title of 24 takes off its last character. The field shows both.
- **A title can be invisible.** One that's just U+200B or U+3164 is accepted, and the heading is blank.
- **If the saved shelf can't be read, every drawn picture is gone with no message.** I had to cut
  the saved text short by hand. It's kept under another key, but the page doesn't offer it back.

### What was tried

I drove the built page in Chromium, with mouse and key events, and found nothing else wrong in these:

- Titles with quotes, accents, a byte order mark, half a surrogate pair and the longest emoji, each
  through a reload. Simulated pinyin that runs past the limit, in Rename, the title and a room's name.
- Shortcuts and a held Enter in the Rename dialog, a window 320 wide, and a full storage.
- Two tabs: swapping titles, a frozen tab, one that comes back by the Back button, and 350 random
  renames, pours, links, deletions and reloads, compared with a model of the shelf.
- A full shelf of pictures with 30 rooms and the longest names, where a rename took 65 ms.
- Games of 48 pours with 4 gaps, on a lattice and on 29 equal rooms inside a thirtieth. The slowest
  pour took 1.8 s.
- A link to the owl that has lost some digits. It's another deal, as the ticket accepts.

In a test that isn't committed, several hundred random scribbles got eight tries at a pour each,
among dams and patches. Every area matched a slow paint bucket, no dot, pink pixel or set of sums
was false, and patching the gaps always won. Touch and other browsers weren't tried.

## 2027-01-09, at 751b9e0 (a second look at the same code)

This looked where the review above didn't: touch, small windows, double clicks, Undo and what the
canvas shows. That review's two bugs haven't been fixed. Window sizes are in CSS pixels.

### Bugs, worst first

**1. A double click on a dialog's button pours on the board behind it, and costs a point.**

- Input: in a window of 1280 × 800, open `/?picture=toadstool&seed=5` and pour at (21, 25), for a
  score of 1. Draw the square, title it "Box" and play it. Press Delete, and double-click "Delete it".
- Right answer: Box is gone, and the toadstool still has one pour. The ticket for drawing says that
  deleting one picture never changes another's game, and the player never aimed at the board.
- What it did: the toadstool has a second pour, "sky 692 → 974", and a score of 2. That's saved, and
  a pour can't be undone.
- "Keep looking", "Keep playing", "Start over" and Rename's "Cancel" each charge a pour too. The
  first three were tried with 60 to 250 ms between the clicks. It takes the Pour tool, and a button
  that lies over a room where a pour would be new.

**2. The sizes of thin rooms are drawn over each other, and read as other numbers.**

- Input: draw three squares, with corners (2, 2) and (39, 39), (4, 4) and (37, 37), and (6, 6) and
  (35, 35). Give it a title, play it, and draw a dam from (1, 20) to (6, 20).
- Right answer: the three rings show 123, 139 and 155. The player reasons from those sizes.
- What it did: the right side of row 21 reads "123 39 5", since each size covers the start of the
  next. The canvas's description has the right numbers, so this only shows in a screenshot.

**3. On a phone that's held sideways, the board fills the screen, and trying to scroll costs points.**

- Input: on a touch screen of 667 × 331, open `/?picture=toadstool&seed=5`. Swipe up from the lower
  middle of the screen, to see the rest of the picture.
- Right answer: the player can see the picture and reach a pour's number without making a move. The
  ticket for drawing asks that the editor fit a phone, and the game has the same board.
- What it did: the board is 634 high, nearly twice the window. The page doesn't move, and the swipe
  pours in the sky for a score of 1. The number is about 800 further down. Once the tools have gone
  off the top, only a strip of 16 at each side scrolls. In the editor, the swipe draws a line.
- A swipe pours at 568 × 276 and 844 × 346 too. At 932 × 386, the board fits.

**4. Clicking the picture that you're already playing loses the dams that Undo would bring back.**

- Input: open `/?picture=toadstool&seed=5`, pour at (3, 3), and draw a dam from (1, 30) to (40, 30).
  Choose the pour in the notebook, which takes the dam away. Click the toadstool on the shelf.
- Right answer: Undo brings the dam back. README.md says that it does "until you reload or go to
  another picture", and neither has happened.
- What it did: Undo is disabled, Ctrl+Z does nothing, and the dam is gone for good.

### For the owner to decide

Each of these was seen, and may be as intended.

- **On a small upright phone, the answer is off the screen.** At 375 × 553, "Play it" on the square
  with no title seems to do nothing, since the refusal is 74 below the window and the page doesn't
  scroll to it. A pour's number is out of sight there too, and at 360 × 640.
- **Pinching the board to zoom costs a point.** It doesn't zoom, and the first finger pours where it
  lifts. At 390 wide, a pixel of the picture is only 9 across, so people are likely to try it.
- **One Undo can take back two separate edits of a name, and there's no Redo.** Name a room "hall",
  play the picture, return to the editor and add an "x". Undo leaves the room with no name.
- **Ctrl+Z in the Name field goes by the browser's history, which spans fields and rooms.** Type a
  title, name two rooms "sky" and "hall", and go back to the first room's field. Two presses do
  nothing, and the third empties the title. With no title, and staying in the second room's field,
  undoing four times and redoing twice names that room "skyskyhall".
- **With a light high-contrast theme, the chosen pour's room name can't be seen** in the notebook.

### What was tried

I drove the released page in Chromium, with mouse, key and touch events. Nothing else was wrong in:

- A held Enter on Delete, Give up and New gaps, and a quick double tap on Delete with "Delete it"
  coming up under the finger. None counted as a yes. The C key does nothing behind a dialog.
- Choosing another room while a Korean name is still being composed, by mouse and by finger.
- A dozen odd links, with bad seeds, bad escapes and tracking parameters.
- A game of 166 pours on the rocket, and a maze of about 120 short dams. The pours that I timed took
  under 0.25 s, and the long game came back from a reload.
- A draft of 800 rooms, which was refused with its count, and could still be erased and reloaded.
- Eight desktop window sizes, where the board stays still under the pointer, and dark mode.
- The storage being cleared from another tab, after which the page began a new game.

Touch, the input method and high contrast were emulated. No real phone or other browser was tried.
