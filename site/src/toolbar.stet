// The buttons that go with the board.
import icons { Icon }
import ./dealer
import ./hand { Tool }
import ./moves
import ./pen { Nib }
import ./session
import ./studio

table icon_of(tool: Tool) -> icons.Drawing {
  :pour  => icons.paint_bucket
  :dam   => icons.fence
  :patch => icons.bandage
}

pub view Toolbar() {
  <div class="toolbar">
    <div class="tools" role="group" aria-label="Tool">
      for tool in Tool.all {
        <button
          class="tool-{tool.name}"
          disabled={not session.is_playing}
          aria-pressed={hand.tool == tool}
          on.click={hand.pick(tool)}
        >
          <Icon name={icon_of(tool)}/>
          {tool.label}
        </button>
      }
    </div>
    <UndoButton disabled={not moves.can_undo} on.click={moves.undo_marks()}/>
    <button
      class="ghost icon"
      aria-label="Clear dams"
      data-tip="Clear dams"
      disabled={not moves.can_clear_dams}
      on.click={moves.clear_dams()}
    >
      <Icon name={icons.eraser}/>
    </button>
    <button class="primary finish" disabled={not moves.can_color_in} on.click={moves.color_in()}>
      <Icon name={icons.palette}/>
      "Color it in"
    </button>
  </div>
}

table icon_of_nib(nib: Nib) -> icons.Drawing {
  :pencil => icons.pencil
  :line   => icons.slash
  :eraser => icons.eraser
  :room   => icons.palette
}

pub view EditorToolbar() {
  <div class="toolbar">
    <div class="tools nibs" role="group" aria-label="Tool">
      for nib in Nib.all {
        <button aria-pressed={pen.nib == nib} on.click={pen.pick(nib)}>
          <Icon name={icon_of_nib(nib)}/>
          {nib.label}
        </button>
      }
    </div>
    <UndoButton disabled={not studio.can_undo} on.click={pen.undo()}/>
    <button class="primary finish" on.click={dealer.play_draft()}>
      <Icon name={icons.play}/>
      "Play it"
    </button>
  </div>
}

view UndoButton(...button) {
  <button class="ghost icon" aria-label="Undo" data-tip="Undo" ...>
    <Icon name={icons.undo_2}/>
  </button>
}
