// Reads the new lines of reports.log, and gives their reports to the board.
part of station

// One of the lines that this call read is the tag's exit.
spec fn has_read_exit(tag: Text) -> Bool {
  any Report.parse(_) returned report { report.event is :exit(leaver, _) and leaver == tag }
}

spec fn loses_only_leavers(before: Roll, after: Roll) -> Bool {
  every tag, _ in before.below { after.below.has(tag) or has_read_exit(tag) }
}

fn Station.read_reports(edit self, clock: Moment) {
  claim @has_unsaved_changes or identical(@board, old @board)
  claim loses_only_leavers(old @board.roll, @board.roll)
  claim opens_nothing(old @board.air, @board.air)
  claim keeps_rows(old @board.muster, @board.muster)

  // Every line that's read is taken, and that's the only way for a report to reach the board.
  claim after Position.next_line(_, _, _) returned some(line) {
    Station.take_line(_, line, clock) called
  }

  claim never uses Board.apply except [Station.take_line]

  file = io.open("{@folder}/reports.log")
  end = file.size()
  if end < @position.offset or not @position.is_in(file) {
    @position = Position {}
    @board.forget_backlog()
    @log(:reports_replaced)
  }

  var reader = file.reader(@position.offset, end - @position.offset)
  while @position.next_line(edit reader, end) is some(line) {
    @has_unsaved_changes = true
    @take_line(line, clock)
  }
}

fn Station.take_line(edit self, line: [u8], clock: Moment) {
  claim loses_only_leavers(old @board.roll, @board.roll)
  claim opens_nothing(old @board.air, @board.air)
  claim keeps_rows(old @board.muster, @board.muster)

  // The board gets the line's report and any bad news at its end, and none that's altered except
  // by cutting a long word.
  claim after Report.parse(parsed) returned report {
    parsed != line or Board.apply(_, report.shortened(old @board.mine), clock, false) called
  }

  claim after Report.at_end_of(_) returned some(report) {
    not @board.is_bad_news(report.shortened(old @board.mine).event)
      or Board.apply(_, report.shortened(old @board.mine), clock, true) called
  }

  claim before Board.apply(_, report, given, _) {
    given == clock
      and ((any Report.parse(parsed) returned whole {
        parsed == line and report == whole.shortened(old @board.mine)
      })
        or (any Report.at_end_of(torn) returned some(ending) {
          torn == line
            and report == ending.shortened(old @board.mine)
            and (old @board).is_bad_news(report.event)
        }))
  }

  // A line that's refused or garbled never makes the mine look safer, whatever it holds.
  claim if Station.log called { has_no_good_news(old @board, @board) }
  claim if Station.log called { accounts_for_nobody(old @board.muster, @board.muster) }

  {
    report = Report.parse(line).shortened(@board.mine)
    @board.apply(report, clock)
    if not report.is_garbled { return }
    @log(:garbled_report(excerpt.of_line(line)))
  } catch e {
    @log(:refused_report(excerpt.of_line(line), e.reason))
  }

  prove has_no_good_news(old @board, @board)
  prove accounts_for_nobody(old @board.muster, @board.muster)

  // A line that was cut short may have run into the next one.
  found = Report.at_end_of(line) else return
  next = found.shortened(@board.mine)
  if @board.is_bad_news(next.event) {
    @board.apply(next, clock, is_torn: true) catch _ { panic("bad news is never refused") }
  }
}
