// The board and the files in its folder.
import io
import printf
import ./board { Board }
import ./feed { Position }
import ./mine { Mine }
import ./report { Report }

// What has gone wrong with the reports since the attendant last acknowledged it.
pub data Warnings { count: Size, latest: Text }

pub type Station {
  folder: Path,
  pub readonly board: Board,
  position: Position = Position {},
  pub readonly warnings: Warnings? = none,
  read_problem: Text? = none,
}

pub data CannotStart { reason: Text }

pub fn Station.open(take folder: Path) -> Station {
  contents = io.read("{folder}/mine.json") catch e { fail CannotStart { reason: e.unquoted() } }
  mine = Mine.parse(contents) catch e { fail CannotStart { reason: "mine.json: {e.reason}" } }
  Station { folder, board: Board.new(mine, Clock.now()) }
}

// Faults in the board's own files, which last until they're mended.
pub fn Station.problems(self) -> List<Text> {
  if @read_problem is some(problem) { ["NO REPORTS: {problem}"] } else { [] }
}

// Takes in the new reports, and brings the board up to the present.
pub fn Station.update(edit self) {
  clock = Clock.now()
  @read_problem = none
  @read_reports(clock) catch e { @read_problem = e.unquoted() }
  @board.tick(clock)
}

fn Station.read_reports(edit self, clock: Moment) {
  file = io.open("{@folder}/reports.log")
  end = file.size()
  if end < @position.offset or not @position.is_in(file) {
    @position = Position {}
    @warn("reports.log was cut or replaced, so reports may be lost. Check the underground list.")
  }

  var reader = file.reader(@position.offset, end - @position.offset)
  while @position.next_line(edit reader, end) is some(line) {
    @board.apply(Report.parse(line), clock) catch e {
      @warn("Report refused, as {e.reason}: {line.utf8_lossy()}")
    }
  }
}

fn Station.warn(edit self, warning: Str) {
  count = (@warnings?.count else 0) + 1
  @warnings = Warnings { count, latest: printf.replace_control_chars(warning) }
}

pub fn Station.acknowledge(edit self) { @warnings = none }
