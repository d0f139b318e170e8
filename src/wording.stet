// A tunnel's state in the attendant's words, for both the screen and the roll call.
import zone { Zone }
import ./air { Air, Working }
import ./cause

pub table Stage | title: Str {
  closed        | "CLOSED"
  clearing      | "CLEARING"
  ready         | "INSPECT"
  open          | "open"
}

pub data Description { stage: Stage, detail: Text }

pub fn describe(air: Air, working: Working, local: Zone) -> Description {
  match working.state {
    :closed => Description { stage: :closed, detail: cause.listed(cause.all_of(air, working)) }
    :clearing(_) => if working.refusal(air.now) is some(:still_clearing(left)) {
      Description { stage: :clearing, detail: "{countdown(left)} to go" }
    } else {
      Description { stage: :ready, detail: "ventilated, shut until inspected" }
    }
    :open(inspection) => Description {
      stage: :open,
      detail: "inspected by {inspection.inspector}, {local.format("%d %b %H:%M", inspection.at)}",
    }
  }
}

// Rounds up, so that it never reads 0:00 while there's time left.
pub fn countdown(left: Duration) -> Text {
  seconds = left.round_up(1s).seconds()
  "{seconds / 60}:{(seconds % 60).zero_pad(2)}"
}

expect countdown(1us) == "0:01" and countdown(90m) == "90:00"
