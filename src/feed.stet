// Follows the file to which the equipment adds its reports.
import io

// A position is saved after every report, so it holds only the end of a long line.
const max_kept_bytes = 500

// How far the file has been read. `last_line` ends at `offset`, and includes its newline.
pub data Position { offset: Size = 0, last_line: List<u8> = [] } where last_line.size <= offset

// False if the file was cut or replaced, even if it has since grown past this position.
pub fn Position.is_in(self, file: io.File) -> Bool {
  file.read_exact(@offset - @last_line.size, @last_line.size) == some(@last_line)
}

// Returns the next line from a reader that runs from this position to `end`. A line without a
// newline is left for later, since "co 3" may be the first part of "co 300".
pub fn Position.next_line(edit self, edit reader: io.Reader, end: Size) -> List<u8>? {
  var offset = @offset
  loop {
    line = try reader.read_until('\n')
    offset += line.size + 1
    if offset > end { return none }

    // The position never rests on a blank line, which any other file might have there too.
    if not line.trim().is_empty() {
      self = Position { offset, last_line: concat([line.last_items(max_kept_bytes), "\n"]) }
      return copy line.trim()
    }
  }
}
