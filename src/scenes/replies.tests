// Replies, and parts of them, that scenes on several subjects expect.
pub const cut_off = "incomplete because records were lost"
pub const unknown = "unknown, because records were lost"

pub const behind_low = "blocked on lock 5 held by task 3, while task 3 ran; "
  + "INVERSION: task 3 has priority 10, below 30"

pub fn pathfinder_explained() -> List<Text> {
  inversion = "INVERSION: task 3 has priority 10, below 30"
  [
    "task 1 run 1: late, ready at 10, deadline 50, response 85, margin -35, "
      + "working 13, interrupted 2, blocked 70, inverted 72",
    "  10..12 interrupted by task 3; {inversion}",
    "  12..15 working",
    "  15..20 blocked on lock 5 held by task 3, while task 3 ran; {inversion}",
    "  20..80 blocked on lock 5 held by task 3, while task 2 ran; {inversion}",
    "  80..85 blocked on lock 5 held by task 3, while task 3 ran; {inversion}",
    "  85..95 working",
    "ok",
  ]
}
