// What's beside the board while it's being drawn on.
import colors
import icons { Icon }
import widgets/menus
import ./dealer
import ./design { GapCount, max_gaps }
import ./draft { Draft }
import ./drawing { plain_name }
import ./saves
import ./sidebar { Choices, Sidebar }
import ./sketch { Color }
import ./studio

live drawing = studio.draft.sketch.drawing()

pub view DraftPanel() {
  <Sidebar>
    <Heading/>
    if not studio.faults.is_empty() {
      <p id="faults" class="faults" role="alert">
        <strong>"This can't be played yet. "</strong>
        {studio.faults.map(fault => fault.in_words()).join(" ")}
      </p>
    }
    <section class="card room">
      if studio.chosen_room is some(room) {
        <RoomFields room={room}/>
      } else {
        <p>"Choose a room, below or with the Room tool, to give it a name and a color."</p>
      }
    </section>
    <RoomList/>
    <footer>
      <label>
        <input
          type="checkbox"
          role="switch"
          checked={studio.shows_places}
          on.change={studio.show_places(checked)}
        />
        "Show the places for gaps"
      </label>
      <span>
        <StartMenu/>
        <button
          class="ghost small"
          disabled={studio.draft.is_blank()}
          on.click={dealer.discard_draft()}
        >
          <Icon name={icons.trash}/>
          "Discard"
        </button>
      </span>
    </footer>
  </Sidebar>
}

view StartMenu() {
  <menus.Menu class="ghost small">
    view label() { <Icon name={icons.copy_plus}/> "Start from…" }
    <menus.MenuItem on.click={dealer.start_draft(Draft())}>"A blank board"</menus.MenuItem>
    for at, standing in saves.standings key at {
      <menus.MenuItem on.click={dealer.start_draft(Draft.copy_of(standing.picture))}>
        <span>"A copy of " <bdi>{standing.picture.title()}</bdi></span>
      </menus.MenuItem>
    }
  </menus.Menu>
}

view Heading() {
  <header>
    <label>
      "Title"
      <input
        dir="auto"
        autocomplete="off"
        value={studio.draft.title}
        on.input={studio.set_title(value)}
      />
    </label>
    <div class="gaps">
      <span id="gaps">"Gaps"</span>
      <div class="segmented" role="group" aria-labelledby="gaps">
        for count in 1..=max_gaps {
          <button
            aria-label={count.with_noun("gap", "gaps")}
            aria-pressed={studio.draft.gap_count == count}
            on.click={studio.set_gap_count(GapCount(count))}
          >
            {count}
          </button>
        }
      </div>
    </div>
  </header>
}

view RoomFields(room: Size) {
  <label>
    "Color"
    <input
      type="color"
      value={studio.draft.sketch.color_of(room)}
      on.input={if Color.of(value) is some(color) { studio.color_room(room, color) }}
    />
  </label>
  <label>
    "Name"
    <input
      dir="auto"
      autocomplete="off"
      placeholder={plain_name(room)}
      value={studio.draft.sketch.trims[room].name}
      on.input={studio.name_room(room, value)}
    />
  </label>
}

view RoomList() {
  <Choices class="rooms" aria-label="Rooms">
    for room, swatch in @drawing.swatches key room {
      pixels = @drawing.rooms.members[room]
      <li>
        <button
          class="plain"
          aria-pressed={studio.chosen_room == room}
          on.click={studio.choose_room_at(pixels[0])}
        >
          <svg viewBox="0 0 1 1" aria-hidden="true">
            <rect
              width="1"
              height="1"
              fill={colors.parse(swatch.color) else panic("a room has no color")}
            />
          </svg>
          <span><bdi>{swatch.name}</bdi> " "</span>
          <small>{pixels.size}</small>
        </button>
      </li>
    }
  </Choices>
}
