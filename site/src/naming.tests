// How rooms' names and titles show among the page's own words.
import test_tabs { BrowserTab, css, role, wait }
import ./design { GapCount }
import ./grid { Pixel }
import ./helpers { at }
import ./player { click, draw_dam, in_sky, open_link, open_toadstool, point_at, pour }
import ./samples { box, link_to, with_names }

with test_tabs

fn open_named(title: Str, gap_count: GapCount, ink: [Pixel], names: [Str]) -> BrowserTab {
  open_link(link_to(with_names(title, gap_count, ink, names)))
}

fn split_box() -> List<Pixel> { box() + List.filled_by(8, it => at(14, 12 + it)) }

// Between these two marks, text takes its own direction and can't move anything outside them. They
// are shown here as < and >, so a line with no other right-to-left text is drawn as it's written.
fn lines(tab: BrowserTab, selector: Str) -> List<Text> {
  tab.texts(css(selector)).map(it => it.replace("\u{2068}", "<").replace("\u{2069}", ">"))
}

test "Hebrew and Arabic names leave a sum and the caption in order" {
  (sky, head, body) = each(("שמים", "ראש", "גוף"), ("سماء", "رأس", "جسم"))
  tab = open_named("Box", 2, split_box(), [sky, head, body])
  click(tab, at(12, 15))
  expect lines(tab, ".workings li") == ["1558 = 16 + 1500 (<{sky}>) + 40 (<{body}>) + 2 gaps"]
  point_at(tab, at(12, 15))
  expect lines(tab, "output") == ["<{head}>, 16 (12, 15)"]
}

test "a drawn picture's names get no the, and the eight keep theirs" {
  tab = open_named("Box", 1, box(), ["the sky", "Tom's hat"])
  click(tab, at(2, 2))
  expect lines(tab, ".verdict") == ["the sky holds 1500, so 65 leaked out."]
  click(tab, at(15, 15))
  expect lines(tab, ".verdict") == ["Tom's hat holds 64, so 1501 leaked out."]
  toadstool = open_toadstool()
  click(toadstool, in_sky)
  expect lines(toadstool, ".verdict") == ["The sky holds 692, so 282 leaked out."]
}

// Visits each place that shows a name or a title, all of which are `name` here.
fn tour(name: Str, look: fn(BrowserTab)) {
  tab = open_named(name, 2, split_box(), [name, name, name])
  draw_dam(tab, at(15, 14), at(19, 14))
  for spot in [at(12, 15), at(16, 12)] {
    pour(tab, spot)
    look(tab)
  }

  tab.hover(css("nav [aria-current]"))
  wait(1s)
  expect tab.has_text(role(:tooltip), name)
  look(tab)
  tab.click("Delete")
  look(tab)
  tab.click("Keep it")
  tab.click("Draw from a copy")
  point_at(tab, at(12, 15))
  look(tab)
  tab.click("Start from…")
  look(tab)
}

fn times_in(text: Str, part: Str) -> Int { text.split_text(part).list().size - 1 }

test "wherever a name or title shows, it can't turn round the text beside it" {
  set_time_limit(5m)

  // The last three are Adlam, Arabic digits, and Latin that ends in an invisible right-to-left
  // mark.
  name = each("חדר 7!", "(سماء", "𞤀𞤣", "١٢", "zq\u{200f}")
  tour(name, tab => {
    page = lines(tab, "body").join("")
    set_apart = times_in(page, "<{name}>") + lines(tab, "bdi").count(it => it == name)
    expect set_apart > 0 and times_in(page, name) == set_apart
  })
}

test "wherever a drawn picture's name shows, there's no the before it" {
  set_time_limit(120s)
  tour("zq", tab => {
    page = lines(tab, "body").join("").lower_ascii()
    expect page.contains("zq") and not page.contains("the zq")
  })
}
