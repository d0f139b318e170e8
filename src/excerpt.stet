// Shortens what the equipment sends. A line may be of any length, and whatever the board keeps of
// it is drawn and saved again and again.

const max_chars = 500

// A warning may quote a name as well as the line that it's from. Of a line that's cut, this many
// characters are spare for that.
const max_name_chars = 100

pub fn of_line(line: [u8]) -> Text { shorten(line, max_chars) }
pub fn of_name(name: Str) -> Text { shorten(name, max_name_chars) }

// False if `of_line` would keep the word whole. No word has more characters than bytes, so this
// rules out nearly all of them without counting. One that gets past it may still be kept whole.
pub fn may_be_cut(word: Str) -> Bool { word.size > max_chars }

// Over the limit, it keeps two fifths of that at each end, with an ellipsis between them.
fn shorten(text: [u8], limit: Size) -> Text {
  // A character takes at most four bytes, so there's no need to decode the middle.
  start = text.first_items(4 * limit + 1).utf8_lossy()
  if start.char_count() <= limit { return start }

  kept = limit * 2 / 5
  end = text.last_items(4 * kept).utf8_lossy()
  var cut = Text()
  for char in start.char_list().first_items(kept) { cut.push_char(char) }
  cut.push_char('…')
  for char in end.char_list().last_items(kept) { cut.push_char(char) }
  cut
}

expect shorten("abcdefghi𝄞", 10) == "abcdefghi𝄞" and shorten("abcdefghij𝄞", 10) == "abcd…hij𝄞"
