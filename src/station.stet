// The board and the files in its folder.
import io
import json { Json }
import printf
import ./air { Air }
import ./board { Board }
import ./feed { Position }
import ./mine { Mine }
import ./report { Report }
import ./roll { Roll }

// What has gone wrong with the reports since the attendant last acknowledged it.
pub data Warnings { count: Size, latest: Text }

// The position is saved with what was learned up to it, so no report is missed or taken twice.
data Saved { roll: Roll, air: Air, position: Position, warnings: Warnings? }

Saved is Json { is_saved = true }

pub type Station {
  folder: Path,
  pub readonly board: Board,
  position: Position = Position {},
  pub readonly warnings: Warnings? = none,
  pub readonly has_unsaved_changes: Bool = false,
  read_problem: Text? = none,
  save_problem: Text? = none,
}

pub data CannotStart { reason: Text }

pub fn Station.open(take folder: Path) -> Station {
  contents = io.read("{folder}/mine.json") catch e { fail CannotStart { reason: e.unquoted() } }
  mine = Mine.parse(contents) catch e { fail CannotStart { reason: "mine.json: {e.reason}" } }
  saved = load(folder) else return Station { folder, board: Board.new(mine, Clock.now()) }
  board = Board.resume(mine, saved.roll, saved.air)
  Station { folder, board, position: saved.position, warnings: saved.warnings }
}

// A damaged file is refused, since starting afresh would empty the underground list.
fn load(folder: Path) -> Saved? {
  contents = io.read("{folder}/board.json") catch e {
    if e.reason is :missing { return none }
    fail CannotStart { reason: e.unquoted() }
  }

  json.decode_saved<Saved>(contents) catch e {
    fail CannotStart { reason: "board.json is damaged: {e}" }
  }
}

// Faults in the board's own files, which last until they're mended.
pub fn Station.problems(self) -> List<Text> {
  var lines = List<Text>()
  if @read_problem is some(problem) { lines.push("NO REPORTS: {problem}") }
  if @save_problem is some(problem) { lines.push("NOT SAVED: {problem}") }
  lines
}

// Takes in the new reports, and brings the board up to the present.
pub fn Station.update(edit self) {
  clock = Clock.now()
  @read_problem = none
  @read_reports(clock) catch e { @read_problem = e.unquoted() }

  states = @board.air.workings.map(working => working.state)
  @board.tick(clock)
  if @board.air.workings.map(working => working.state) != states { @has_unsaved_changes = true }
  @save()
}

// People are still below when the disk is full, so the board carries on, and tries again later.
pub fn Station.save(edit self) {
  if not @has_unsaved_changes { return }

  saved = Saved { roll: @board.roll, air: @board.air, position: @position, warnings: @warnings }
  io.save("{@folder}/board.json", json.encode(saved)) catch e {
    @save_problem = e.unquoted()
    return
  }

  (@has_unsaved_changes, @save_problem) = (false, none)
}

fn Station.read_reports(edit self, clock: Moment) {
  file = io.open("{@folder}/reports.log")
  end = file.size()
  if end < @position.offset or not @position.is_in(file) {
    @position = Position {}
    @warn("reports.log was cut or replaced, so reports may be lost. Check the underground list.")
  }

  var reader = file.reader(@position.offset, end - @position.offset)
  while @position.next_line(edit reader, end) is some(line) {
    @has_unsaved_changes = true
    @board.apply(Report.parse(line), clock) catch e {
      @warn("Report refused, as {e.reason}: {line.utf8_lossy()}")
    }
  }
}

fn Station.warn(edit self, warning: Str) {
  count = (@warnings?.count else 0) + 1
  @warnings = Warnings { count, latest: printf.replace_control_chars(warning) }
  @has_unsaved_changes = true
}

pub fn Station.acknowledge(edit self) { (@warnings, @has_unsaved_changes) = (none, true) }
