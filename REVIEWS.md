# Reviews

## 2027-01-09, at cf8619f (after Rename)

Pixels are (column, row), counted from 1. The square is four lines round the corners (11, 11) and
(20, 20).

### Bugs, worst first

**1. With room names in Hebrew or Arabic, the sum on the screen gives the wrong number of gaps.**

- Input: draw the square, and a line from (14, 11) to (14, 20). Name the three rooms שמים, ראש and
  גוף, in the list's order. Give it a title and 2 gaps, press "Play it", and pour at (12, 15).
- Right answer: `1558 = 16 + 1500 (NAME) + 40 (NAME) + 2 gaps`, as it reads with English names.
  README.md allows names in any language, and the player reasons from this line.
- What it did: from left to right, the screen reads `1558 = 16 + 1500 (NAME) + 2 + (NAME) 40 gaps`.
  So it says "40 gaps" in a picture that has 2, and the room's size has changed places with that
  count. It's the same with سماء, رأس and جسم. The element's text is in the right order, so this
  only shows in a screenshot, or in where the words are drawn.
- The caption under the board is turned round too. Pointing at (12, 15) shows `(15 ,12) 16 ,NAME`.

**2. An open Delete question keeps the old title after a rename, and so can name the wrong picture.**

- Input: have two different pictures called "Cat". Make a pour on one and press Delete. While the
  question is open, rename that picture to "Keeper" in a second tab. Go back to the first tab.
- Right answer: the question says that "Keeper" will be gone. The ticket says that the new title
  shows wherever the old one did, in other tabs too, and a yes here can't be undone.
- What it did: the heading behind it says "Keeper", but the question still says "“Cat” will be gone
  from the shelf", when the only Cat is the other picture. "Delete it" deletes Keeper and its game,
  and Cat stays.

### For the owner to decide

Each of these was seen, and may be as intended.

- **Links from before and after a rename make two pictures with the same gaps.** Share "Bxo", rename
  it "Box", and share again. A friend who opens both has two pictures, and giving one up shows the
  other's gaps. It's the same if you open your own old link. README.md gives this rule, but the
  ticket for drawing said that receiving one picture never reveals another's gaps.
- **Rolling the site back to before Rename moves a renamed game's gaps, with no message.** Win a
  picture, rename it, and make a pour on any other drawn picture in the older page (0c07621). Back
  in today's page, the won game is unwon and says "These patches still leak". Its best score stays.
  An older tab that was merely left open did no harm, since it was refused when it tried to save.
- **The title's field cuts from the end, and counts spaces that will be dropped.** Two spaces and
  the 24 letters from a to x give a title that ends at v, in Rename and in the editor. Typing a
  letter into the middle of a title of 24 takes off its last character. The field shows both.
- **A title can be invisible.** One that's just U+200B or U+3164 is accepted, and the heading is blank.
- **If the saved shelf can't be read, every drawn picture is gone with no message.** I had to cut
  the saved text short by hand. It's kept under another key, but the page doesn't offer it back.

### What was tried

I drove the built page in Chromium, with mouse and key events, and found nothing else wrong in these:

- Titles with quotes, accents, a byte order mark, half a surrogate pair and the longest emoji, each
  through a reload. Simulated pinyin that runs past the limit, in Rename, the title and a room's name.
- Shortcuts and a held Enter in the Rename dialog, a window 320 wide, and a full storage.
- Two tabs: swapping titles, a frozen tab, one that comes back by the Back button, and 350 random
  renames, pours, links, deletions and reloads, compared with a model of the shelf.
- A full shelf of pictures with 30 rooms and the longest names, where a rename took 65 ms.
- Games of 48 pours with 4 gaps, on a lattice and on 29 equal rooms inside a thirtieth. The slowest
  pour took 1.8 s.
- A link to the owl that has lost some digits. It's another deal, as the ticket accepts.

In a test that isn't committed, several hundred random scribbles got eight tries at a pour each,
among dams and patches. Every area matched a slow paint bucket, no dot, pink pixel or set of sums
was false, and patching the gaps always won. Touch and other browsers weren't tried.
