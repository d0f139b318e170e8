// A tunnel's state in the attendant's words, for both the screen and the roll call.
import zone { Zone }
import ./air { Air, Refusal, State, Working }
import ./cause

pub table Stage | title: Str {
  closed        | "CLOSED"
  clearing      | "CLEARING"
  ready         | "INSPECT"
  open          | "open"
}

pub data Description { stage: Stage, detail: Text }

pub fn describe(air: Air, working: Working, local: Zone) -> Description {
  match working.state {
    :closed => Description { stage: :closed, detail: cause.listed(cause.all_of(air, working)) }
    :clearing(_) => if working.refusal(air.now) is some(:still_clearing(left)) {
      Description { stage: :clearing, detail: "{countdown(left)} to go" }
    } else {
      Description { stage: :ready, detail: "ventilated, shut until inspected" }
    }
    :open(inspection) => Description {
      stage: :open,
      detail: "inspected by {inspection.inspector}, {local.format("%d %b %H:%M", inspection.at)}",
    }
  }
}

pub fn refusal(tunnel: Str, why: Refusal) -> Text {
  match why {
    :no_air => "{tunnel} doesn't have good air"
    :still_clearing(left) => "{tunnel} needs another {countdown(left)} of ventilation"
    :already_open => "{tunnel} is already open"
    :interrupted => "{tunnel} has lost its air or restarted its timer since i was pressed"
  }
}

// Why a pass would be refused now, or nothing if it wouldn't.
pub fn pass_hint(air: Air, tunnel: Str, began: State) -> Text {
  working = air.workings.first_where(listed => listed.name == tunnel)
    else panic("the tunnel was chosen from the board")
  why = working.refusal_since(began, air.now) else return ""
  refusal(tunnel, why)
}

// Rounds up, so that it never reads 0:00 while there's time left.
fn countdown(left: Duration) -> Text {
  seconds = left.round_up(1s).seconds()
  "{seconds / 60}:{(seconds % 60).zero_pad(2)}"
}

expect countdown(1us) == "0:01" and countdown(90m) == "90:00"
