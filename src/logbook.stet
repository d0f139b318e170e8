// The lines on their way to logbook.txt, and the warnings among them that are still on the screen.
import io
import printf
import ./mine { Mine }
import ./news { News }

// What has gone wrong with the reports since the attendant last acknowledged it.
pub data Warnings { count: Size, latest: Text }

pub type Logbook {
  // The lines that are waiting for a write to succeed.
  pub readonly unwritten: Text,
  pub readonly warnings: Warnings?,
}

pub fn Logbook.new(take unwritten: Text = "", take warnings: Warnings? = none) -> Logbook {
  Logbook { unwritten, warnings }
}

// What a line quotes mustn't be able to start another.
pub fn line(at: Moment, words: Str) -> Text { "{at} {printf.replace_control_chars(words)}\n" }

// This is the only way for a warning to reach the screen, so each one has its line.
pub fn Logbook.add(edit self, news: News, mine: Mine) {
  words = news.happening.words(mine)
  if news.happening.is_warning() {
    count = (@warnings?.count else 0) + 1
    @warnings = Warnings { count, latest: printf.replace_control_chars(words) }
  }

  @unwritten += line(news.at, words)
}

pub fn Logbook.add_lines(edit self, lines: [Text]) { @unwritten += lines.join("") }

pub fn Logbook.mark_warnings_seen(edit self) { @warnings = none }

// Writes the lines that are waiting, and then these, which aren't kept if that fails.
pub fn Logbook.write(edit self, folder: Path, lines: [Text]) {
  claim if succeeds {
    any io.append_lines(_, written, _, _) returned _ {
      written == (old @unwritten + lines.join("")).bytes
    }
  }

  io.append_lines("{folder}/logbook.txt", @unwritten + lines.join(""), wait: 1s)
  @unwritten.clear()
}
