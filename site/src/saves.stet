// The album and the portfolio, as the browser keeps them. studio.stet keeps the draft.
import storage
import ./album { Album, Attempt }
import ./deal { Deal }
import ./design { Design }
import ./lineup { line_up }
import ./other_tabs
import ./picture { Picture }
import ./portfolio { Bookmark, Portfolio }

live album_slot =
  storage.slot("one-missing-pixel", Album(), on.outside_change: other_tabs.catch_up())

live portfolio_slot =
  storage.slot("one-missing-pixel-drawn", Portfolio(), on.outside_change: other_tabs.catch_up())

live album = @album_slot.value
live portfolio = @portfolio_slot.value

pub live standings = line_up(@album, @portfolio)
pub live does_sums = @album.does_sums

pub fn set_does_sums(is_on: Bool) { @album_slot.change(it => it.does_sums = is_on) }

// The picture whose game was saved last.
pub fn last_picture() -> Picture {
  if @portfolio.current is some(design) { :drawn(design) } else { :classic(@album.current) }
}

pub fn is_on_shelf(picture: Picture) -> Bool {
  :drawn(design) = picture else return true
  @portfolio.designs.has(design)
}

pub fn bookmark(picture: Picture) -> Bookmark { @portfolio.bookmark(picture) }

pub fn find_again(marked: Bookmark) -> Bookmark { @portfolio.find_again(marked) }

pub fn attempt_at(picture: Picture) -> Attempt? {
  match picture {
    :classic(classic) => @album.attempts.get(classic)
    :drawn(design) => @portfolio.designs.get(design)?.attempt
  }
}

// Keeps the latest attempt at a picture. `won_with` is its score, if it has been won.
pub fn keep(picture: Picture, attempt: Attempt, won_with: Int?) {
  match picture {
    :classic(classic) => {
      @album_slot.change(it => it.keep(classic, attempt, won_with))
      if @portfolio.current is not none { @portfolio_slot.change(it => it.leave()) }
    }
    :drawn(design) => @portfolio_slot.change(it => it.keep(design, attempt, won_with))
  }
}

// Puts a deal's picture on the shelf, unless it's there already. Returns false if there's no space.
pub fn shelve(deal: Deal) -> Bool {
  :drawn(design) = deal.picture else return true
  @portfolio_slot.change(it => it.add(design, deal.shuffle))
}

pub fn rename(design: Design, typed: Str) {
  _ = @portfolio_slot.change(it => it.rename(design, typed))
}

pub fn delete(design: Design) { @portfolio_slot.change(it => it.delete(design)) }
