// How to play.
import icons { Icon }
import widgets/dialog
import widgets/shortcuts
import ./commands
import ./design { max_gaps, max_name, max_rooms, max_title, min_rooms }
import ./portfolio { max_designs }

pub view Steps() {
  <ol class="steps">
    <li>
      <span class="chip pour"><Icon name={icons.paint_bucket}/></span>
      <span>
        <b>"Pour"</b> " paint, and compare the number with the sizes written in the rooms."
      </span>
    </li>
    <li>
      <span class="chip dam"><Icon name={icons.fence}/></span>
      <span><b>"Dam"</b> " off part of a leaky wall, and pour again to see which part leaks."</span>
    </li>
    <li>
      <span class="chip patch"><Icon name={icons.bandage}/></span>
      <span><b>"Patch"</b> " each gap, and then color the picture in."</span>
    </li>
  </ol>
}

pub view Help(on.close) {
  <dialog.Dialog class="help" aria-label="How to play" on.close={on.close()}>
    <header>
      <h2>"How to play"</h2>
      <button class="ghost icon" aria-label="Close" on.click={on.close()}>
        <Icon name={icons.x}/>
      </button>
    </header>
    <Steps/>
    <h3>"Paint and gaps"</h3>
    <p>
      "Paint crosses the edges of pixels, and never slips between corners. A gap is one pixel, which "
      "fills like any other. So a room of 40 that leaks into a room of 12 gives 53. No two gaps share an edge, "
      "and no two are between the same rooms."
    </p>
    <h3>"Score"</h3>
    <p>
      "Lower is better. Each pour costs 1, and so does each spill, which is coloring in while it still "
      "leaks. You get one free patch for each gap, and spare ones cost 1. Dams are free. Par earns "
      "three stars, and twice par earns two. Gaps that you've already seen still count for a best score."
    </p>
    <h3>"Old pours"</h3>
    <p>
      "Choosing one of your pours puts its dams back in place of yours. Undo brings yours back."
    </p>
    <h3>"Dots and pink"</h3>
    <p>
      "While the page does the sums, a dot marks each pixel that could still be a gap, and pink marks "
      "where one has to be. It only knows the numbers that you do."
    </p>
    <h3>"How to beat par"</h3>
    <p>
      "Halving a wall works, but the number is exact, so it can tell you more than yes or no. Dam the "
      "far side of the wall into pockets of different sizes, and one pour says which of them filled."
    </p>
    <DrawingHelp/>
    <h3>"Keys"</h3>
    <p>
      "On the board, the arrows move, faster with Shift, and Enter or Space uses the tool. A dam takes a press at each end."
    </p>
    <shortcuts.Sheet commands={commands.in_game}/>
    <h3>"Keys in the editor"</h3>
    <p>"Enter or Space puts the tool down, the arrows draw, and a second press lifts it."</p>
    <shortcuts.Sheet commands={commands.in_editor}/>
  </dialog.Dialog>
}

view DrawingHelp() {
  <h3>"Draw your own"</h3>
  <p>
    "Start from a blank board or a copy of any picture. Your one draft is kept until you agree to "
    "replace or discard it. Each room can have a color, and a name of up to {max_name} characters. The "
    "parts of a split room keep its color, and the largest its name. Joined rooms take both from "
    "the largest."
  </p>
  <p>
    "To be played, it needs a title of up to {max_title} characters, {min_rooms} to {max_rooms} rooms, and places for "
    "its 1 to {max_gaps} gaps. A place is an ink pixel with exactly two rooms along its edges, so a wall two "
    "pixels thick has none. No two gaps share an edge, and each joins rooms that the others leave "
    "apart. The page plants them at random, so they'll puzzle you too."
  </p>
  <h3>"Your shelf, and sharing"</h3>
  <p>
    "The shelf holds {max_designs} drawn pictures, each with its own game and best score, and a par that grows "
    "with its gaps and places. To alter its ink, colors, names or number of gaps, draw from a copy, and "
    "to make space, delete one. Share copies a link that holds the whole picture, and gives a friend "
    "the same gaps."
  </p>
  <h3>"Renaming"</h3>
  <p>
    "Rename, beside Delete, gives any drawn picture a new title of 1 to {max_title} characters, whether it's "
    "yours or a friend's, and even if the shelf is full. The eight that come with the page keep "
    "theirs. Enter accepts, and Escape changes nothing. Spaces at either end are dropped. Two pictures "
    "may share a title, unless that would make them the same picture."
  </p>
  <p>
    "It costs nothing. The picture keeps its place, its game, its best score and its stars, and your "
    "draft is left alone. Your other tabs, Share and “Draw from a copy” use the new title from then on."
  </p>
}
