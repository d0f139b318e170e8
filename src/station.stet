// The board and the files in its folder.
import format { Flat }
import io
import json { Json }
import zone { Zone }
import ./air { Air, State, Working, has_fresh_timers, is_carried_over }
import ./board { Board, has_no_good_news, opens_nothing }
import ./entry { Entry, found_safe_line }
import ./excerpt
import ./feed { Position }
import ./logbook { Logbook, Warnings }
import ./mine { Mine }
import ./muster { Muster, accounts_for_nobody, keeps_rows, overlooks_nobody }
import ./news { Happening, News }
import ./readings { is_adopted }
import ./report { Refused, Report, clock_tolerance }
import ./roll { Roll }
import ./roll_call

// The position is saved with what was learned up to it, so no report is missed or taken twice.
data Saved {
  roll: Roll,
  air: Air,
  muster: SavedMuster = SavedMuster { rows: Flat(Muster.new()) },
  position: Position,
  warnings: Warnings?,
  unlogged: Text = "",
}

// The file says whether the board is new among the muster's own fields.
data SavedMuster { rows: Flat<Muster>, is_new: Bool = false }

Saved is Json { is_saved = true }

pub type Station {
  folder: Path,
  pub readonly board: Board,
  position: Position = Position {},
  pub readonly logbook: Logbook = Logbook.new(),
  pub readonly has_unsaved_changes: Bool = false,
  // Tunnels whose timers mustn't count any time before the next update.
  untimed: List<Text> = [],
  last_update: (Moment, MonotonicTime)? = none,
  read_problem: Text? = none,
  save_problem: Text? = none,
}
  // Whatever happens to the files, only an entry opens a tunnel, and only an exit shortens the
  // list.
  claim every pub method except [enter] { loses_only_leavers(old @board.roll, @board.roll) }
  claim every pub method except [enter] { opens_nothing(old @board.air, @board.air) }
  claim every pub method except [enter] { keeps_rows(old @board.muster, @board.muster) }

pub data CannotStart { reason: Text }

pub fn Station.open(take folder: Path) -> Station {
  // It never starts afresh when there's a saved board.
  claim if succeeds {
    last load(_) returned found and if found is some(saved) { result.carries_on_from(saved) }
  }

  contents = io.read("{folder}/mine.json") catch e { fail CannotStart { reason: e.unquoted() } }
  mine = Mine.parse(contents) catch e { fail CannotStart { reason: "mine.json: {e.reason}" } }
  saved = load(folder) else return Station { folder, board: Board.new(mine, Clock.now()) }
  board = Board.resume(mine, saved.roll, saved.air, saved.muster.rows.value, saved.muster.is_new)

  // The map doesn't say when an airway was changed, so the waiting reports can't vouch for it.
  untimed = board.air.edited_since(saved.air)
  Station {
    folder,
    board,
    position: saved.position,
    logbook: Logbook.new(saved.unlogged, saved.warnings),
    // Lines may be waiting for the logbook, and an edited map may have shut a tunnel.
    has_unsaved_changes: true,
    untimed,
  }
}

spec fn Station.carries_on_from(self, saved: Saved) -> Bool {
  identical(@board.roll, saved.roll)
    and keeps_rows(saved.muster.rows.value, @board.muster)
    and accounts_for_nobody(saved.muster.rows.value, @board.muster)
    and @board.is_new() == saved.muster.is_new
    and @position == saved.position
    and is_adopted(@board.air.readings, saved.air.readings, @board.mine)
    and every working in @board.air.workings { is_carried_over(working, saved.air) }
    and every working in @board.air.workings {
      @untimed.has(working.name)
        or any was in saved.air.workings { was == Working { ..working, state: was.state } }
    }
}

// A damaged file is refused, since starting afresh would empty the underground list.
fn load(folder: Path) -> Saved? {
  claim if succeeds and result is none { io.read failed io.Error { reason: :missing, .. } }

  contents = io.read("{folder}/board.json") catch e {
    if e.reason is :missing { return none }
    fail CannotStart { reason: e.unquoted() }
  }

  json.decode_saved<Saved>(contents) catch e {
    fail CannotStart { reason: "board.json is damaged: {e}" }
  }
}

fn store(folder: Path, saved: Saved) {
  claim if succeeds {
    any io.save(_, contents, is_durable) returned _ { is_durable and json.spells(contents, saved) }
  }

  io.save("{folder}/board.json", json.encode(saved))
}

// Faults in the board's own files, which last until they're mended.
pub fn Station.problems(self) -> List<Text> {
  var lines = List<Text>()
  if @read_problem is some(problem) { lines.push("NO REPORTS: {problem}") }
  if @save_problem is some(problem) { lines.push("NOT SAVED: {problem}") }
  lines
}

spec fn has_same_states(one: Board, other: Board) -> Bool {
  identical(one.roll, other.roll)
    and identical(one.muster, other.muster)
    and one.is_new() == other.is_new()
    and one.air.workings.map(working => working.state)
      == other.air.workings.map(working => working.state)
}

// The last thing that this call saved has the board's list, air and muster.
spec fn is_saved(board: Board) -> Bool {
  last store(_, saved) returned _
    and identical(saved.roll, board.roll)
    and identical(saved.air, board.air)
    and identical(saved.muster.rows.value, board.muster)
    and saved.muster.is_new == board.is_new()
}

spec fn Station.is_save_failing(self) -> Bool { @has_unsaved_changes and @save_problem is not none }

// One of the lines that this call read is the tag's exit.
spec fn has_read_exit(tag: Text) -> Bool {
  any Report.parse(_) returned report { report.event is :exit(leaver, _) and leaver == tag }
}

spec fn loses_only_leavers(before: Roll, after: Roll) -> Bool {
  every tag, _ in before.below { after.below.has(tag) or has_read_exit(tag) }
}

// Takes in the new reports, and brings the board up to the present.
pub fn Station.update(edit self) {
  // Any change to the list, a tunnel or the muster is saved at once, even if only the clock caused
  // it, or else the fault is recorded.
  claim if not has_same_states(@board, old @board) { is_saved(@board) or @is_save_failing() }

  // Time passes, and so fans fall silent, even while the reports can't be read.
  claim any Clock.now() returned clock { 0s <= @board.now() - clock <= 5s }

  claim has_fresh_timers(@board.air, old @untimed)
  claim overlooks_nobody(@board.muster, @board.roll, @board.air)

  untimed = replace(edit @untimed, [])
  clock = Clock.now()
  has_jumped = @note_clocks(clock, Clock.monotonic())
  @read_problem = none
  @read_reports(clock) catch e { @read_problem = e.unquoted() }

  before = outline(@board)
  @board.tick(clock)
  if @read_problem is none { @board.start_running() }
  if has_jumped {
    @board.restart_timers(@board.air.workings.map(working => working.name))
    @log(:clock_jumped)
  }

  @board.restart_timers(untimed)
  if outline(@board) != before { @has_unsaved_changes = true }
  @log_board_news()
  @save()
}

// What an update may change without any news, and has to save even so.
fn outline(board: Board) -> (Bool, List<State>) {
  (board.is_new(), board.air.workings.map(working => working.state))
}

// Returns whether the clock has jumped forward since the last update. `steady` can't be set.
fn Station.note_clocks(edit self, clock: Moment, steady: MonotonicTime) -> Bool {
  (last_clock, last_steady) = replace(edit @last_update, (clock, steady)) else return false
  (clock - last_clock) - (steady - last_steady) > clock_tolerance
}

// People are still below when the disk is full, so the board carries on, and tries again later.
pub fn Station.save(edit self) {
  claim identical(@board, old @board)
  claim if old @has_unsaved_changes { is_saved(@board) or @is_save_failing() }

  if not @has_unsaved_changes { return }

  // The board goes first, or a power cut could leave a failed inspection in the logbook and its
  // tunnel open. It holds the waiting lines, so it's saved again once they've been written.
  @save_problem = none
  store(@folder, @snapshot()) catch e { @save_problem = e.unquoted() }
  if not @logbook.unwritten.is_empty() {
    {
      @logbook.write(@folder, [])
      store(@folder, @snapshot())
    } catch e {
      @save_problem = e.unquoted()
    }
  }

  @has_unsaved_changes = @save_problem is not none
}

fn Station.snapshot(self) -> Saved {
  Saved {
    roll: @board.roll,
    air: @board.air,
    muster: SavedMuster { rows: Flat(@board.muster), is_new: @board.is_new() },
    position: @position,
    warnings: @logbook.warnings,
    unlogged: @logbook.unwritten,
  }
}

fn Station.read_reports(edit self, clock: Moment) {
  claim @has_unsaved_changes or identical(@board, old @board)
  claim loses_only_leavers(old @board.roll, @board.roll)
  claim opens_nothing(old @board.air, @board.air)
  claim keeps_rows(old @board.muster, @board.muster)

  // Every line that's read is taken, and that's the only way for a report to reach the board.
  claim after Position.next_line(_, _, _) returned some(line) {
    Station.take_line(_, line, clock) called
  }

  claim never uses Board.apply except [Station.take_line]

  file = io.open("{@folder}/reports.log")
  end = file.size()
  if end < @position.offset or not @position.is_in(file) {
    @position = Position {}
    @board.forget_backlog()
    @log(:reports_replaced)
  }

  var reader = file.reader(@position.offset, end - @position.offset)
  while @position.next_line(edit reader, end) is some(line) {
    @has_unsaved_changes = true
    @take_line(line, clock)
  }
}

fn Station.take_line(edit self, line: [u8], clock: Moment) {
  claim loses_only_leavers(old @board.roll, @board.roll)
  claim opens_nothing(old @board.air, @board.air)
  claim keeps_rows(old @board.muster, @board.muster)

  // The board gets the line's report and any bad news at its end, and none that's altered except
  // by cutting a long word.
  claim after Report.parse(parsed) returned report {
    parsed != line or Board.apply(_, report.shortened(old @board.mine), clock, false) called
  }

  claim after Report.at_end_of(_) returned some(report) {
    not @board.is_bad_news(report.shortened(old @board.mine).event)
      or Board.apply(_, report.shortened(old @board.mine), clock, true) called
  }

  claim before Board.apply(_, report, given, _) {
    given == clock
      and ((any Report.parse(parsed) returned whole {
        parsed == line and report == whole.shortened(old @board.mine)
      })
        or (any Report.at_end_of(torn) returned some(ending) {
          torn == line
            and report == ending.shortened(old @board.mine)
            and (old @board).is_bad_news(report.event)
        }))
  }

  // A line that's refused or garbled never makes the mine look safer, whatever it holds.
  claim if Station.log called { has_no_good_news(old @board, @board) }
  claim if Station.log called { accounts_for_nobody(old @board.muster, @board.muster) }

  {
    report = Report.parse(line).shortened(@board.mine)
    @board.apply(report, clock)
    if not report.is_garbled { return }
    @log(:garbled_report(excerpt.of_line(line)))
  } catch e {
    @log(:refused_report(excerpt.of_line(line), e.reason))
  }

  // A line that was cut short may have run into the next one.
  found = Report.at_end_of(line) else return
  next = found.shortened(@board.mine)
  if @board.is_bad_news(next.event) {
    @board.apply(next, clock, is_torn: true) catch _ { panic("bad news is never refused") }
  }
}

// Moves what the board has seen happen into the logbook, which is written at the next save.
fn Station.log_board_news(edit self) {
  claim @has_unsaved_changes == (old @has_unsaved_changes or not old @board.news.is_empty())
  claim identical(@board.roll, old @board.roll) and identical(@board.air, old @board.air)
  claim identical(@board.muster, old @board.muster) and identical(@board.mine, old @board.mine)
  claim @board.is_new() == old @board.is_new()

  for news in @board.take_news() {
    @logbook.add(news, @board.mine)
    @has_unsaved_changes = true
  }
}

// Logs something that the board doesn't know of. The board's own news came first, so it goes first.
fn Station.log(edit self, take happening: Happening) {
  @log_board_news()
  @logbook.add(News { at: @board.now(), happening }, @board.mine)
  @has_unsaved_changes = true
}

// The line is written now, or once the disk works.
pub fn Station.log_hush(edit self, take names: Text) {
  @log(:hush(names))
  @save()
}

pub fn Station.acknowledge(edit self) {
  @logbook.mark_warnings_seen()
  @has_unsaved_changes = true
}

// Records what the attendant has entered, and returns the words that confirm it.
pub fn Station.enter(edit self, entry: Entry) -> Text {
  // It's judged after an update, and saved before it's confirmed unless the disk fails.
  claim before Station.record(_, _) { Station.update returned _ }
  claim if succeeds { is_saved(@board) or @is_save_failing() }

  // Only a pass opens a tunnel, and only an exit shortens the list.
  claim entry is :passed(_, _, _) or opens_nothing(old @board.air, @board.air)
  claim every tag, _ in old @board.roll.below {
    @board.roll.below.has(tag)
      or has_read_exit(tag)
      or (entry is :exit(leaver, _) and leaver == tag)
  }

  claim entry is :close_muster(_) or keeps_rows(old @board.muster, @board.muster)
  claim overlooks_nobody(@board.muster, @board.roll, @board.air)

  // A fan may have stopped since the screen was drawn.
  @update()
  if entry is :passed(_, _, _) and @read_problem is not none {
    fail Refused { reason: "the latest reports can't be read" }
  }

  words = entry.words(@board)
  @record(entry)
  @save()
  words
}

// A failing disk mustn't keep anyone off the list or a tunnel open, so only good news has to
// reach the logbook before it counts.
fn Station.record(edit self, entry: Entry) {
  claim if fails { identical(@board, old @board) }
  claim if succeeds
      and entry is :exit(_, _)
        | :passed(_, _, _)
        | :found_safe(_, _)
        | :crew_safe(_, _)
        | :close_muster(_) {
    Logbook.write(_, _, entry.logbook_lines(old @board)) returned _
  }

  // Nobody is accounted for with their crew unless their own line was written.
  claim if entry is :crew_safe(_, speaker) {
    every tag, _ in old @board.muster.missing {
      @board.muster.missing.has(tag)
        or any Logbook.write(_, _, written) returned _ {
          written.has(found_safe_line(old @board, tag, speaker))
        }
    }
  }

  lines = entry.logbook_lines(@board)
  var changed = copy @board
  changed.enter(entry)
  if entry.is_good_news() {
    @logbook.write(@folder, lines) catch e { fail Refused { reason: e.unquoted() } }
  } else {
    @logbook.add_lines(lines)
  }

  (@board, @has_unsaved_changes) = (changed, true)
  @log_board_news()
}

// Whoever is handed the page can't see the screen, so it says if reports may be missing.
pub fn Station.roll_call(self, local: Zone) -> Text {
  var page = roll_call.page(@board, local)
  if @read_problem is some(problem) { page += "\nMAY BE OUT OF DATE: {problem}\n" }
  if @logbook.warnings is some(pending) {
    page += "\nMAY BE INCOMPLETE: see {pending.count.with_noun("new warning", "new warnings")} in logbook.txt\n"
  }

  page
}

// Returns the new file's name. An earlier roll call is never replaced.
pub fn Station.save_roll_call(edit self, local: Zone) -> Text {
  @update()
  stem = local.format("roll-call-%Y%m%d-%H%M%S", @board.now())
  var name = "{stem}.txt", copies = 1
  while io.exists("{@folder}/{name}") {
    copies += 1
    name = "{stem}-{copies}.txt"
  }

  io.save_new("{@folder}/{name}", @roll_call(local))
  name
}
