// Three stars, with those that were earned lit up.
import icons { Icon }
import ./stars { Stars }

pub view StarRow(count: Stars) {
  <span class="stars" role="img" aria-label={count.with_noun("star", "stars")}>
    for star in 1..=3 {
      <span class.earned={star <= count}><Icon name={icons.star}/></span>
    }
  </span>
}
