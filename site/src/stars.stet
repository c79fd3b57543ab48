// How good a winning score is.

pub type Stars = Int where 1 <= it <= 3

pub fn stars_for(score: Int, par: Int) -> Stars {
  if score <= par { 3 } else if score <= 2 * par { 2 } else { 1 }
}

expect [0, 7, 8, 14, 15].map(score => stars_for(score, 7)) == [3, 3, 2, 2, 1]

pub fn against_par(score: Int, par: Int) -> Text {
  if score == par { return "right on par" }
  if score < par { "{par - score} under par" } else { "{score - par} over par" }
}

expect [5, 7, 8].map(score => against_par(score, 7))
  == ["2 under par", "right on par", "1 over par"]
