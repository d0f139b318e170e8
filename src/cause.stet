// Why a tunnel is closed, and so why someone in it was caught.
import ./readings { Sensor, Source }

// The words give the reading or the fan's status, which may change while the source is the same.
pub data Cause { source: Source, words: Text }

pub fn listed(causes: [Cause]) -> Text { causes.map(cause => cause.words).join(", ") }

// Reads what `listed` writes, which is all that an older board.json has. It goes by the words,
// since a name or a reading may itself end in a comma.
pub fn parse_list(text: Str) -> List<Cause> {
  var causes = List<Cause>(), words = List<Text>()
  for word in "{text},".words() {
    words.push(word)
    source: Source = match words {
      [gas, _, "at", tunnel] => :gas(Sensor { tunnel: tunnel.trim_suffix(","), gas })
      ["fan", name, "stopped," | "silent,"] => :fan(name)
      else => continue
    }

    causes.push(Cause { source, words: words.join(" ").trim_suffix(",") })
    words.clear()
  }

  causes
}

expect parse_list("co 4, at north,, fan at silent") == [
  Cause { source: :gas(Sensor { tunnel: "north,", gas: "co" }), words: "co 4, at north," },
  Cause { source: :fan("at"), words: "fan at silent" },
]
