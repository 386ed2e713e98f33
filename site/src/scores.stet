// How a pair's score is shown.
import ../../src/comparison { Score }

// To the nearest whole number. A pair that hasn't been compared has none, which isn't the same as
// 0%.
pub fn percent(score: Score) -> Int? {
  if score.compared == 0 { return none }
  (score.related * 200 + score.compared) / (score.compared * 2)
}

expect percent(Score { compared: 3, related: 2 }) == 67
expect percent(Score { compared: 3, related: 1 }) == 33
expect percent(Score { compared: 0, related: 0 }) is none
