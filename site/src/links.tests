import ./gallery { Classic }
import ./helpers { at, dealt, gaps_in }
import ./samples { box_called, owl_called }

test "a deal's link reads back as that deal" (classic: Classic, seed: Seed) {
  deal = dealt(:classic(classic), seed)
  expect write(deal) == "/?picture={classic.name}&seed={seed}" and read(write(deal)) == deal
}

fn renamed_box() -> Deal {
  dealt(:drawn(box_called("Box")), 7).renamed(:drawn(box_called("Crate")))
}

test "a renamed picture's link keeps its meaning" {
  link = "/?seed=7#376482.{box_called("Crate")}"
  expect write(renamed_box()) == link
  expect read(link).map(deal => gaps_in(deal)) == some([at(20, 17)].list())
}

test "a renamed picture's link can't be read if it's cut short, or has a bad checksum" {
  link = write(renamed_box())
  for size in 0..link.size { expect read(link[..size]) is none }

  code = renamed_box().picture.code()
  expect read("/?seed=7#4294967295.{code}") is not none
  for bad in [".{code}", "-1.{code}", "x.{code}", "4294967296.{code}", "1.2.{code}", "1.owl"] {
    expect read("/?seed=7#{bad}") is none
  }

  // Nor can a checksum be given to a copy that is one of the eight.
  expect read("/?seed=7#1.{owl_called("Owl")}") is none
}

test "a link that gives a picture's own checksum is the plain deal" {
  design = box_called("Box")
  expect read("/?seed=7#{design.checksum()}.{design}") == dealt(:drawn(design), 7)
}
