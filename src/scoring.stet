// How a finished game of either kind is scored.

pub const perfect_score = 1000

// The yardstick is Robson's bound, or a manifest's peak stock. The score is rounded down, so only
// meeting the yardstick is perfect.
pub fn score_against(yardstick: Size, floor_needed: Size) -> Int {
  require floor_needed > 0

  perfect_score * yardstick / floor_needed
}
