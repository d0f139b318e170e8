// board.json, which has what the board needs to carry on after a restart.
import format { Flat }
import io
import json { Json }
import ./air { Air }
import ./feed { Position }
import ./logbook { Warnings }
import ./muster { Muster }
import ./roll { Roll }

// The position is saved with what was learned up to it, so no report is missed or taken twice.
pub data Saved {
  roll: Roll,
  air: Air,
  muster: SavedMuster = SavedMuster { rows: Flat(Muster.new()) },
  position: Position,
  warnings: Warnings?,
  unlogged: Text = "",
}

// The file says whether the board is new among the muster's own fields.
pub data SavedMuster { rows: Flat<Muster>, is_new: Bool = false }

pub Saved is Json { is_saved = true }

pub data CannotStart { reason: Text }

// A damaged file is refused, since starting afresh would empty the underground list.
pub fn load(folder: Path) -> Saved? {
  claim if succeeds and result is none { io.read failed io.Error { reason: :missing, .. } }

  contents = io.read("{folder}/board.json") catch e {
    if e.reason is :missing { return none }
    fail CannotStart { reason: e.unquoted() }
  }

  json.decode_saved<Saved>(contents) catch e {
    fail CannotStart { reason: "board.json is damaged: {e}" }
  }
}

pub fn store(folder: Path, saved: Saved) {
  claim if succeeds {
    any io.save(_, contents, is_durable) returned _ { is_durable and json.spells(contents, saved) }
  }

  io.save("{folder}/board.json", json.encode(saved))
}
