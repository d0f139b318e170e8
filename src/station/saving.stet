// Keeps board.json and logbook.txt up with the board.
part of station

// The last thing that this call saved has the board's list, air and muster.
spec fn is_saved(board: Board) -> Bool {
  last store(_, saved) returned _
    and identical(saved.roll, board.roll)
    and identical(saved.air, board.air)
    and identical(saved.muster.restored(), board.muster)
    and saved.muster.is_new == board.is_new()
}

spec fn Station.is_save_failing(self) -> Bool { @has_unsaved_changes and @save_problem is not none }

spec fn keeps_all_but_news(before: Board, after: Board) -> Bool {
  identical(after.roll, before.roll)
    and identical(after.air, before.air)
    and identical(after.muster, before.muster)
    and identical(after.mine, before.mine)
    and after.is_new() == before.is_new()
}

// People are still below when the disk is full, so the board carries on, and tries again later.
pub fn Station.save(edit self) {
  claim identical(@board, old @board)
  claim if old @has_unsaved_changes { is_saved(@board) or @is_save_failing() }

  if not @has_unsaved_changes { return }

  // The board goes first, or a power cut could leave a failed inspection in the logbook and its
  // tunnel open. It holds the waiting lines, so it's saved again once they've been written.
  @save_problem = none
  store(@folder, @snapshot()) catch e { @save_problem = e.unquoted() }
  if not @logbook.unwritten.is_empty() {
    {
      @logbook.write(@folder, [])
      store(@folder, @snapshot())
    } catch e {
      @save_problem = e.unquoted()
    }
  }

  @has_unsaved_changes = @save_problem is not none
}

fn Station.snapshot(self) -> Saved {
  Saved {
    roll: @board.roll,
    air: @board.air,
    muster: SavedMuster.new(@board.muster, @board.is_new()),
    position: @position,
    warnings: @logbook.warnings,
    unlogged: @logbook.unwritten,
  }
}

// Moves what the board has seen happen into the logbook, which is written at the next save.
fn Station.log_board_news(edit self) {
  claim @has_unsaved_changes == (old @has_unsaved_changes or not old @board.news.is_empty())
  claim keeps_all_but_news(old @board, @board)

  for news in @board.take_news() {
    @logbook.add(news, @board.mine)
    @has_unsaved_changes = true
  }
}

// Logs something that the board doesn't know of. The board's own news came first, so it goes first.
fn Station.log(edit self, take happening: Happening) {
  claim @has_unsaved_changes and keeps_all_but_news(old @board, @board)

  @log_board_news()
  @logbook.add(News { at: @board.now(), happening }, @board.mine)
  @has_unsaved_changes = true
}

// The line is written now, or once the disk works.
pub fn Station.log_hush(edit self, take names: Text) {
  @log(:hush(names))
  @save()
}

pub fn Station.acknowledge(edit self) {
  @logbook.mark_warnings_seen()
  @has_unsaved_changes = true
}
