// All that the board knows. The parts in board/ say how each report and entry changes it. There are
// no ports here, so the caller says what the computer's clock reads.
part board/specs, board/reports, board/entries, board/air_changes, board/mustering, board/restart

import ./air {
  Air, Inspection, Working, follows_map, gains_nothing, has_fresh_timers, is_carried_over,
  only_closes,
}
import ./backlog { Backlog, step_back }
import ./call { are_crewmates }
import ./cause { Change }
import ./entry { Entry }
import ./mine { Mine, Name }
import ./muster {
  Account, Muster, accounts_for_nobody, is_closed, is_still_missing, keeps_rows, overlooks_nobody,
}
import ./news { News }
import ./readings { FanReport, GasReading, Sensor, is_adopted }
import ./refusal
import ./report { Event, Refused, Report }
import ./roll { Roll }
import ./timing { Timing }

// How far the board has got with the reports that were there when it started.
pub type Phase =
  // It has never read them. It knows nothing of the air at their dates, so they catch nobody.
  | new
  // It was restarted, and is reading those that waited while it was off.
  | catching_up(Backlog)
  | running

pub type Board {
  pub readonly mine: Mine,
  pub readonly roll: Roll,
  pub readonly air: Air,
  pub readonly muster: Muster,
  // What has happened since `take_news` was last called.
  pub readonly news: List<News> = [],
  phase: Phase,
}
  // The air is always judged by the map that the board was started with, and never an earlier one.
  claim follows_map(@air, @mine)
  claim every pub method { identical(@mine, old @mine) }

  // Neither a report nor the passing of time opens a tunnel.
  claim every pub method except [enter] { opens_nothing(old @air, @air) }

  // Anyone whose last place is closed is missing. Only an entry takes a row off the muster, and
  // only a report or an entry accounts for anyone.
  claim @phase is :new or overlooks_nobody(@muster, @roll, @air)
  claim every pub method { old @phase is :new or @phase is not :new }
  claim every pub method except [enter] { keeps_rows(old @muster, @muster) }
  claim every pub method except [apply, enter] { accounts_for_nobody(old @muster, @muster) }

pub fn Board.new(take mine: Mine, clock: Moment) -> Board {
  claim result.roll.below.is_empty() and identical(result.mine, old mine)
  claim every working in result.air.workings {
    working.state is :closed or working.state == :clearing(clock)
  }

  air = Air.new(mine, clock)
  Board { mine, roll: Roll.new(), air, muster: Muster.new(), phase: :new }
}

pub fn Board.now(self) -> Moment { @air.now }

pub fn Board.is_new(self) -> Bool { @phase is :new }

// Every report so far has been read, and the board has reached the present.
pub fn Board.start_running(edit self) {
  claim identical(@roll, old @roll) and @now() == old @now() and @phase is :running

  // It changes no report or reading, and no tunnel unless a fan was in doubt.
  claim identical(@air.readings.fans, old @air.readings.fans)
  claim identical(@air.readings.gases, old @air.readings.gases)
  claim if old @air.readings.doubted.is_empty() { identical(@air.workings, old @air.workings) }

  closed = @air.end_doubts()
  note_break(closed, :nothing, @phase, @air, @roll, edit @muster, edit @news)
  if @phase is :new { @muster.check_everyone(@roll, :nothing, @air, edit @news) }
  @phase = :running
}

pub fn Board.take_news(edit self) -> List<News> {
  claim identical(result, old @news) and identical(self, Board { ..old self, news: [] })

  replace(edit @news, [])
}
