// board.json, which has what the board needs to carry on after a restart.
import io
import json { Json }
import ./air { Air }
import ./feed { Position }
import ./logbook { Warnings }
import ./muster { Accounted, Caught, Muster }
import ./roll { Roll }

// The position is saved with what was learned up to it, so no report is missed or taken twice.
pub data Saved {
  roll: Roll,
  air: Air,
  muster: SavedMuster = SavedMuster {},
  position: Position,
  warnings: Warnings?,
  unlogged: Text = "",
}

pub Saved is Json { is_saved = true }

// The file says whether the board is new among the muster's own fields.
pub type SavedMuster {
  pub readonly missing: Map<Text, Caught> = Map(),
  pub readonly accounted: List<Accounted> = [],
  pub readonly catches: Size = 0,
  pub readonly is_new: Bool = false,
}
  claim every _, caught in @missing { caught.latest.number < @catches }

pub SavedMuster is Json

pub data CannotStart { reason: Text }

pub fn SavedMuster.new(muster: Muster, is_new: Bool) -> SavedMuster {
  SavedMuster {
    missing: muster.missing,
    accounted: muster.accounted,
    catches: muster.catches,
    is_new,
  }
}

pub fn SavedMuster.restored(self) -> Muster {
  claim identical(result.missing, @missing) and identical(result.accounted, @accounted)
  claim result.catches == @catches

  Muster.resume(@missing, @accounted, @catches)
}

// A damaged file is refused, since starting afresh would empty the underground list.
pub fn load(folder: Path) -> Saved? {
  claim if succeeds and result is none { io.read failed io.Error { reason: :missing, .. } }

  contents = io.read("{folder}/board.json") catch e {
    if e.reason is :missing { return none }
    fail CannotStart { reason: e.unquoted() }
  }

  json.decode_saved<Saved>(contents) catch e {
    fail CannotStart { reason: "board.json is damaged: {e}" }
  }
}

pub fn store(folder: Path, saved: Saved) {
  claim if succeeds {
    any io.save(_, contents, is_durable) returned _ { is_durable and json.spells(contents, saved) }
  }

  io.save("{folder}/board.json", json.encode(saved))
}
