// The pictures on the shelf, in order.
import ./album { Album }
import ./gallery { Classic }
import ./picture { Picture }
import ./portfolio { Portfolio }

pub data Standing { picture: Picture, best_score: Int? }

pub fn line_up(album: Album, portfolio: Portfolio) -> List<Standing> {
  Classic.all.map(it => Standing { picture: :classic(it), best_score: album.best_scores.get(it) })
    + portfolio.designs.map((it, kept) => Standing {
      picture: :drawn(it),
      best_score: kept.best_score,
    })
}

// The next picture that hasn't been won yet, going round to the start if need be.
pub fn next_to_win(lineup: [Standing], after: Picture) -> Picture? {
  at = try lineup.find_where(it => it.picture == after)
  (lineup[at + 1..] + lineup[..at]).first_where(it => it.best_score is none)?.picture
}
