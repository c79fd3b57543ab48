// The row of pictures to choose from. Each is an outline until it has been won.
import browser
import ./coloring
import ./dealer
import ./gallery { Classic }
import ./grid { pixels_in, side }
import ./painter
import ./picture { Picture }
import ./saves
import ./scene { Scene }
import ./session
import ./star_row { StarRow }
import ./stars { stars_for }
import ./studio
import ./wording { isolate }

pub view Shelf() {
  // This scrolls just the shelf, since on a phone the page has to stay at the board.
  task show_current {
    run while not studio.is_open
    restart on session.picture

    await next_draw()
    (shelf, current) = (document.element("nav"), document.element("button[aria-current]"))
    top = F64(current.offset_top)
    lowest = top + F64(current.offset_height - shelf.client_height)
    shelf.scroll_top = max(min(shelf.scroll_top, top), lowest)
  }

  <nav aria-label="Pictures" class.long={saves.standings.size > Classic.all.size}>
    for standing in saves.standings key standing.picture.code() {
      <Thumbnail picture={standing.picture} best={standing.best_score}/>
    }
  </nav>
}

view Thumbnail(picture: Picture, best: Int?) {
  live gaps = picture.gap_count().with_noun("gap", "gaps")
  live record = if best is some(score) { ", best score {score}" } else { "" }

  <button
    class="plain"
    aria-label={picture.title()}
    aria-current={if session.picture == picture and not studio.is_open { "true" }}
    data-tip="{isolate(picture.title())}: {@gaps}{@record}"
    on.click={dealer.open(picture)}
  >
    <canvas
      key={best is none}
      width={side * 3}
      height={side * 3}
      aria-hidden="true"
      on.mount={painter.paint(element, thumbnail(picture, best is not none))}
    ></canvas>
    if best is some(score) {
      <StarRow count={stars_for(score, picture.par())}/>
    } else {
      <small>{@gaps}</small>
    }
  </button>
}

fn thumbnail(picture: Picture, is_won: Bool) -> Scene {
  drawing = picture.drawing()
  washes = if is_won { coloring.color_in(drawing, drawing.rooms.walls) } else { [] }
  Scene { washes, ink: pixels_in(drawing.rooms.walls) }
}
