// The canvas that the game is played on.
import browser
import ./grid { pixels_in, side }
import ./labels { labels_for }
import ./painter
import ./scene { Scene }
import ./session

// This is enough for the largest board on most screens, and the browser scales it down.
const canvas_size = side * 32

live labels = labels_for(session.drawing.rooms)
live shown = Scene { ink: pixels_in(session.drawing.rooms.walls), labels: @labels }

pub view Board() {
  task repaint {
    restart on @shown

    await next_draw()
    painter.paint(document.element("canvas#board"), @shown)
  }

  <div class="frame">
    <canvas
      id="board"
      width={canvas_size}
      height={canvas_size}
      role="img"
      aria-label="{session.picture.title}, with areas of {@labels.map(it => "{it.size}").join(", ")}"
    ></canvas>
  </div>
}
