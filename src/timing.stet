// How the board's own time follows the computer's clock and the dates of the reports.
import ./report { clock_tolerance }

// What one report's date means for the board.
pub data Timing {
  // It's further ahead than clocks that are in step would explain.
  is_postdated: Bool,
  // The date that's recorded for it.
  date: Moment,
  // Where the board's time has to be before the report counts.
  board_time: Moment,
}

// The time on a board that has no reports left to read. It stands still through a small step back
// of the clock, which would otherwise close the mine.
pub fn present(board_time: Moment, clock: Moment) -> Moment {
  if board_time - clock > clock_tolerance { clock } else { max(clock, board_time) }
}

// The board's time goes back only with the clock, and never follows a report past it. A sender's
// clock that's a little fast still tells which of its own reports came last, so their dates are
// kept.
pub fn Timing.of(reported: Moment, board_time: Moment, clock: Moment) -> Timing {
  limit = present(board_time, clock)
  if reported - limit > clock_tolerance {
    Timing { is_postdated: true, date: limit, board_time: min(board_time, limit) }
  } else {
    Timing {
      is_postdated: false,
      date: reported,
      board_time: min(max(reported, board_time), limit),
    }
  }
}
