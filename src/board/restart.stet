// Carrying on from a saved board, and checking the dates of the reports that waited meanwhile.
part of board

// `is_new` says that the board was saved before it had ever read its reports.
pub fn Board.resume(
  take mine: Mine,
  take roll: Roll,
  saved: Air,
  take muster: Muster,
  is_new: Bool = false,
) -> Board {
  // A restart loses nobody, reopens nothing, and forgets no stopped fan or bad air.
  claim identical(result.roll, old roll) and identical(result.mine, old mine)
  claim result.now() == saved.now and result.is_new() == is_new
  claim every working in result.air.workings { is_carried_over(working, saved) }
  claim is_adopted(result.air.readings, saved.readings, result.mine)
  claim keeps_rows(old muster, result.muster) and accounts_for_nobody(old muster, result.muster)

  air = Air.resume(mine, saved)
  var news = closings(air.closed_since(saved), air)
  muster.check_everyone(roll, :restart(saved), air, edit news)

  phase: Phase = if is_new { :new } else { :catching_up(Backlog.new(saved.readings)) }
  Board { mine, roll, air, muster, news, phase }
}

// If a fan's waiting reports go back, their dates may hide a silence of any length.
fn Board.check_fan_date(edit self, fan: Text, date: Moment) {
  claim if goes_back(old self, fan, date) {
    @air.readings.doubted.has(fan) and closes_downstream(@air, fan)
  }

  // It can only close tunnels, catch people, and forget that the fan was running.
  claim changes_only_air(old self, self) and @now() == old @now()
  claim identical(@air.readings.gases, old @air.readings.gases)
  claim every name, kept in @air.readings.fans { (old @air).readings.fans.get(name) == some(kept) }
  claim every name, was in old @air.readings.fans {
    was.is_running or @air.readings.fans.get(name) == some(was)
  }

  claim only_closes(old @air, @air)

  :catching_up(backlog) = edit @phase else return
  by = backlog.note_fan(fan, date) else return
  if not @air.readings.doubted.has(fan) {
    @news.push(News { at: @now(), happening: :fan_went_back(fan, by) })
  }

  change = Change.of_bad_news(@air, :fan(fan))
  closed = @air.doubt_fan(fan)
  note_break(closed, change, @phase, @air, @roll, edit @muster, edit @news)
}

// Among the waiting reports, a late sighting can't be told from one that follows a fast clock's. So
// either place may be the right one.
fn Board.check_sighting_date(edit self, tag: Text, place: Text, date: Moment) {
  last = @roll.below.get(tag) else return
  if @phase is :catching_up(_) and place != last.place and step_back(last.seen, date) is some(by) {
    @news.push(News { at: @now(), happening: :sighting_went_back(tag, place, last.place, by) })
  }
}

// The reports that follow are from the top of a log, which may repeat some that the board has had.
pub fn Board.forget_backlog(edit self) {
  if @phase is :catching_up(_) { @phase = :running }
}
