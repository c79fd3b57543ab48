// How rooms' names and titles show among the page's own words.
import test_tabs { BrowserTab, css, open_tab }
import ./design { GapCount }
import ./draft { Draft }
import ./grid { Pixel }
import ./player { click, in_sky, open_toadstool, point_at }
import ./samples { at, box }
import ./sketch { Sketch }

with test_tabs

fn open_named(title: Str, gap_count: GapCount, ink: [Pixel], names: [Str]) -> BrowserTab {
  var sketch = Sketch()
  sketch.stroke(ink, true)
  for room, name in names { sketch.name_room(room, name) }
  design = Draft { sketch, title, gap_count }.finish() else panic("it's refused")
  tab = open_tab("/?seed=7#{design}")
  tab.set_frame_rate(5)
  tab
}

fn split_box() -> List<Pixel> { box() + List.filled_by(8, it => at(14, 12 + it)) }

// Between these two marks, text takes its own direction and can't move anything outside them. They
// are shown here as < and >, so a line with no other right-to-left text is drawn as it's written.
fn lines(tab: BrowserTab, selector: Str) -> List<Text> {
  tab.texts(css(selector)).map(it => it.replace("\u{2068}", "<").replace("\u{2069}", ">"))
}

test "Hebrew and Arabic names leave a sum and the caption in order" {
  (sky, head, body) = each(("שמים", "ראש", "גוף"), ("سماء", "رأس", "جسم"))
  tab = open_named("Box", 2, split_box(), [sky, head, body])
  click(tab, at(12, 15))
  expect lines(tab, ".workings li") == ["1558 = 16 + 1500 (<{sky}>) + 40 (<{body}>) + 2 gaps"]
  point_at(tab, at(12, 15))
  expect lines(tab, "output") == ["<{head}>, 16 (12, 15)"]
}

test "a drawn picture's names get no the, and the eight keep theirs" {
  tab = open_named("Box", 1, box(), ["the sky", "Tom's hat"])
  click(tab, at(2, 2))
  expect lines(tab, ".verdict") == ["the sky holds 1500, so 65 leaked out."]
  click(tab, at(15, 15))
  expect lines(tab, ".verdict") == ["Tom's hat holds 64, so 1501 leaked out."]
  toadstool = open_toadstool()
  click(toadstool, in_sky)
  expect lines(toadstool, ".verdict") == ["The sky holds 692, so 282 leaked out."]
}
