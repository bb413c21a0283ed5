// Checks the settings that a game gives a table, which may be any numbers.

import ./chat { ChatRules, ValidRules }
import ./puzzle { Puzzle, ValidPuzzle }

// The setting that's outside its range. If several are, it's the first of them in this order.
pub type BadSetting =
  | columns
  | rows
  | piece_width
  | piece_height
  | tab
  | snap_distance
  | highest_callout
  | callout_rest_ms
  | suggestions_per_viewer

pub fn check(puzzle: Puzzle, rules: ChatRules) -> (ValidPuzzle, ValidRules) fails BadSetting {
  if not (1 <= puzzle.columns <= 1000) { fail :columns }
  if not (1 <= puzzle.rows <= 1000) { fail :rows }
  if not (1 <= puzzle.piece_width <= 65_535) { fail :piece_width }
  if not (1 <= puzzle.piece_height <= 65_535) { fail :piece_height }
  if not (0 <= puzzle.tab <= 65_535) { fail :tab }
  if not (0 <= puzzle.snap_distance <= 65_535) { fail :snap_distance }
  (puzzle, check_rules(rules))
}

pub fn check_rules(rules: ChatRules) -> ValidRules fails BadSetting {
  if not (1 <= rules.highest_callout <= 1_000_000) { fail :highest_callout }
  if rules.callout_rest_ms < 0 { fail :callout_rest_ms }
  if rules.suggestions_per_viewer < 0 { fail :suggestions_per_viewer }
  rules
}
