// The board and the files in its folder. This file starts it and keeps it up to date, and each of
// its other jobs is a part in station/.
part station/reading, station/entries, station/saving, station/roll_calls

import io
import zone { Zone }
import ./air { State, Working, has_fresh_timers, is_carried_over }
import ./board { Board, has_no_good_news, opens_nothing }
import ./board_file { CannotStart, Saved, SavedMuster, load, store }
import ./entry { Entry, found_safe_line }
import ./excerpt
import ./feed { Position }
import ./logbook { Logbook }
import ./mine { Mine }
import ./muster { accounts_for_nobody, keeps_rows, overlooks_nobody }
import ./news { Happening, News }
import ./readings { is_adopted }
import ./report { Refused, Report, clock_tolerance }
import ./roll { Roll }
import ./roll_call

pub type Station {
  folder: Path,
  pub readonly board: Board,
  position: Position = Position {},
  pub readonly logbook: Logbook = Logbook.new(),
  pub readonly has_unsaved_changes: Bool = false,
  // Tunnels whose timers mustn't count any time before the next update.
  untimed: List<Text> = [],
  last_update: (Moment, MonotonicTime)? = none,
  read_problem: Text? = none,
  save_problem: Text? = none,
}
  // Whatever happens to the files, only an entry opens a tunnel, and only an exit shortens the
  // list.
  claim every pub method except [enter] { loses_only_leavers(old @board.roll, @board.roll) }
  claim every pub method except [enter] { opens_nothing(old @board.air, @board.air) }
  claim every pub method except [enter] { keeps_rows(old @board.muster, @board.muster) }

pub fn Station.open(take folder: Path) -> Station {
  // It never starts afresh when there's a saved board.
  claim if succeeds {
    last load(_) returned found and if found is some(saved) { result.carries_on_from(saved) }
  }

  contents = io.read("{folder}/mine.json") catch e { fail CannotStart { reason: e.unquoted() } }
  mine = Mine.parse(contents) catch e { fail CannotStart { reason: "mine.json: {e.reason}" } }
  saved = load(folder) else return Station { folder, board: Board.new(mine, Clock.now()) }
  board = Board.resume(mine, saved.roll, saved.air, saved.muster.restored(), saved.muster.is_new)

  // The map doesn't say when an airway was changed, so the waiting reports can't vouch for it.
  untimed = board.air.edited_since(saved.air)
  Station {
    folder,
    board,
    position: saved.position,
    logbook: Logbook.new(saved.unlogged, saved.warnings),
    // Lines may be waiting for the logbook, and an edited map may have shut a tunnel.
    has_unsaved_changes: true,
    untimed,
  }
}

spec fn Station.carries_on_from(self, saved: Saved) -> Bool {
  identical(@board.roll, saved.roll)
    and keeps_rows(saved.muster.restored(), @board.muster)
    and accounts_for_nobody(saved.muster.restored(), @board.muster)
    and @board.is_new() == saved.muster.is_new
    and @position == saved.position
    and is_adopted(@board.air.readings, saved.air.readings, @board.mine)
    and every working in @board.air.workings { is_carried_over(working, saved.air) }
    and every working in @board.air.workings {
      @untimed.has(working.name)
        or any was in saved.air.workings { was == Working { ..working, state: was.state } }
    }
}

// Faults in the board's own files, which last until they're mended.
pub fn Station.problems(self) -> List<Text> {
  var lines = List<Text>()
  if @read_problem is some(problem) { lines.push("NO REPORTS: {problem}") }
  if @save_problem is some(problem) { lines.push("NOT SAVED: {problem}") }
  lines
}

spec fn has_same_states(one: Board, other: Board) -> Bool {
  identical(one.roll, other.roll)
    and identical(one.muster, other.muster)
    and one.is_new() == other.is_new()
    and one.air.workings.map(working => working.state)
      == other.air.workings.map(working => working.state)
}

// Takes in the new reports, and brings the board up to the present.
pub fn Station.update(edit self) {
  // Any change to the list, a tunnel or the muster is saved at once, even if only the clock caused
  // it, or else the fault is recorded.
  claim if not has_same_states(@board, old @board) { is_saved(@board) or @is_save_failing() }

  // Time passes, and so fans fall silent, even while the reports can't be read.
  claim any Clock.now() returned clock { 0s <= @board.now() - clock <= 5s }

  claim has_fresh_timers(@board.air, old @untimed)
  claim overlooks_nobody(@board.muster, @board.roll, @board.air)

  untimed = replace(edit @untimed, [])
  clock = Clock.now()
  has_jumped = @note_clocks(clock, Clock.monotonic())
  @read_problem = none
  @read_reports(clock) catch e { @read_problem = e.unquoted() }

  before = outline(@board)
  @board.tick(clock)
  if @read_problem is none { @board.start_running() }
  if has_jumped {
    @board.restart_timers(@board.air.workings.map(working => working.name))
    @log(:clock_jumped)
  }

  @board.restart_timers(untimed)
  if outline(@board) != before { @has_unsaved_changes = true }
  @log_board_news()
  @save()
}

// What an update may change without any news, and has to save even so.
fn outline(board: Board) -> (Bool, List<State>) {
  (board.is_new(), board.air.workings.map(working => working.state))
}

// Returns whether the clock has jumped forward since the last update. `steady` can't be set.
fn Station.note_clocks(edit self, clock: Moment, steady: MonotonicTime) -> Bool {
  (last_clock, last_steady) = replace(edit @last_update, (clock, steady)) else return false
  (clock - last_clock) - (steady - last_steady) > clock_tolerance
}
