import ./design { Design }
import ./helpers { at, mask_of, scribble }
import ./samples { box, box_called, lattice, owl_called, stripes }

test "ink reads back as it was" (seed: Int) {
  expect unpack_ink(pack_ink(scribble(seed, 39))) == scribble(seed, 39)
}

test "a picture reads back from its code, and from no shorter piece of it" {
  design = owl_called("<b>Hibou</b> & 猫")
  code = "{design}"
  expect Design.read(code) == design
  for size in 0..code.size { expect Design.read(code[..size]) is none }
}

fn packed_box() -> Packed {
  Packed {
    title: "Box",
    gaps: 1,
    ink: pack_ink(mask_of(box())),
    colors: ["#ffcc00", "#ffcc00"],
    names: ["room 1", "room 2"],
  }
}

// The first release that could share a drawing wrote this.
const first_code = concat([
  "eyJ0aXRsZSI6IkJveCIsImdhcHMiOjEsImluayI6IkFBQUFBQUFBQUFBQUFBQUFBQUFBQUFBQUFBQUFBQUFBQUFBQU",
  "FBQUFBQUFBQUFBQUFBQUFBQUFBQUFBQUFBQUFBQUFBL0E4QUFBQUVDQUFBQUFRSUFBQUFCQWdBQUFBRUNBQUFBQVFJ",
  "QUFBQUJBZ0FBQUFFQ0FBQUFBUUlBQUFBL0E4QUFBQUFBQUFBQUFBQUFBQUFBQUFBQUFBQUFBQUFBQUFBQUFBQUFBQU",
  "FBQUFBQUFBQUFBQUFBQUFBQUFBQUFBQUFBQUFBQUFBQUFBQUFBQUFBQUFBQUFBQUFBQUFBQUFBQUFBQUFBQUFBQUFB",
  "QUFBQUFBQUFBQUFBQUFBQUFBQUFBQUFBQUFBQT0iLCJjb2xvcnMiOlsiI2ZmY2MwMCIsIiNmZmNjMDAiXSwibmFtZX",
  "MiOlsicm9vbSAxIiwicm9vbSAyIl19",
])

test "an old code still means the same picture" {
  expect Design.read(first_code.utf8_lossy()) == box_called("Box")
}

test "a code that holds what the editor would refuse can't be read" {
  good = packed_box()
  expect Design.read(good.code()) is not none
  bad = each(
    Packed { ..good, title: "" },
    Packed { ..good, title: "x".repeat(25) },
    Packed { ..good, gaps: 0 },
    Packed { ..good, gaps: 2 },
    Packed { ..good, gaps: 5 },
    Packed { ..good, ink: good.ink[1..] },
    Packed { ..good, ink: pack_ink(mask_of(stripes([20, 21], []))) },
    Packed { ..good, ink: pack_ink(empty_mask()), colors: ["#ffcc00"], names: ["sky"] },
    Packed { ..good, colors: ["#ffcc00"] },
    Packed { ..good, colors: ["#ffcc00"], names: ["sky"] },
    Packed { ..good, colors: ["#ffcc00", "url(x)"] },
    Packed { ..good, names: ["sky", "x".repeat(17)] },
    Packed {
      ..good,
      ink: pack_ink(mask_of(lattice() + [at(2, 1), at(1, 2)])),
      colors: List.filled(31, "#ffcc00"),
      names: List.filled(31, "cell"),
    },
  )
  expect Design.read(bad.code()) is none
}
