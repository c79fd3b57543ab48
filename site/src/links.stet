// A deal as a link, which has one of these forms. Links that are out there have to keep working.
//
//     /?picture=owl&seed=7      one of the eight
//     /?seed=7#CODE             a drawn picture
//     /?seed=7#CHECKSUM.CODE    one that has been renamed since its gaps were dealt
import web
import ./deal { Deal, Seed, Shuffle }
import ./picture { Picture }

// A drawn picture comes last, so that a link which is cut short can't pass for another seed's.
pub fn write(deal: Deal) -> Text {
  Shuffle { seed, former_checksum } = deal.shuffle
  code = deal.picture.code()
  match deal.picture {
    :classic(_) => "/?picture={code}&seed={seed}"
    :drawn(_) => "/?seed={seed}#{former_checksum.map(it => "{it}.") else ""}{code}"
  }
}

// Whether an address was meant as a link, even if it can't be read.
pub fn is_link(address: Str) -> Bool {
  query(address, "picture") is not none or query(address, "seed") is not none
}

pub fn read(address: Str) -> Deal? {
  seed = try Seed.of(try query(address, "seed")?.to_int())
  written = query(address, "picture") else try address.cut('#').1?.percent_decode()
  (checksum, some(code)) = written.cut('.')
    else return Deal { picture: try Picture.parse(written), shuffle: Shuffle { seed } }

  :drawn(design) = try Picture.parse(code) else return none
  dealt_with = try u32.of(try checksum.parse_digits(10))
  Deal { picture: :drawn(design), shuffle: Shuffle.of(design, seed, dealt_with) }
}

fn query(address: Str, name: Str) -> Text? {
  web.query_pairs(address).first_where(pair => pair.0 == name)?.1
}
