// What the game's panel and the editor's have in common.

pub view Sidebar(children: view()) { <aside>children()</aside> }

// A list with a button in each row, of which the chosen one is pressed.
pub view Choices(children: view(), ...ol) {<ol class="choices" ...>children()</ol>}
