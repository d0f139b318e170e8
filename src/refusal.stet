// The words for why the board won't take a report or an entry. Those for s and w are in call.stet.
import ./air { Air, Refusal, State }
import ./board { Board }
import ./excerpt
import ./report { Refused }
import ./roll_call
import ./wording { countdown }

pub fn not_on_map(kind: Str, name: Str) -> Refused {
  Refused { reason: "the map has no {kind} {excerpt.of_name(name)}" }
}

pub fn postdated() -> Refused { Refused { reason: "it's dated in the future" } }

pub fn still_missing(board: Board) -> Refused {
  names = roll_call.missing(board).map(row => row.name)
  Refused {
    reason: "{names.join(", ")} {if names.size == 1 { "is" } else { "are" }} still missing",
  }
}

pub fn of_pass(tunnel: Str, why: Refusal) -> Text {
  match why {
    :no_air => "{tunnel} doesn't have good air"
    :still_clearing(left) => "{tunnel} needs another {countdown(left)} of ventilation"
    :already_open => "{tunnel} is already open"
    :interrupted => "{tunnel} has lost its air or restarted its timer since i was pressed"
  }
}

// Why a pass would be refused now, or nothing if it wouldn't.
pub fn pass_hint(air: Air, tunnel: Str, began: State) -> Text {
  working = air.workings.first_where(listed => listed.name == tunnel)
    else panic("the tunnel was chosen from the board")
  why = working.refusal_since(began, air.now) else return ""
  of_pass(tunnel, why)
}
