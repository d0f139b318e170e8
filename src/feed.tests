import system { FakeDisk }

with Fs, Disk, FileInfo, FileControl = FakeDisk.new()

fn file_with(contents: [u8]) -> io.File {
  io.save("reports", contents)
  io.open("reports")
}

test "each line comes whole and once, wherever the writer pauses" {
  contents = "co 300\r\n\n  \nfan\nhalf"
  var position = Position {}, lines = List<Text>()
  for size in [each(0..contents.size), contents.size, contents.size] {
    file = file_with(contents.bytes[..size])
    expect position.is_in(file)
    var reader = file.reader(position.offset)
    while position.next_line(edit reader, size) is some(line) { lines.push(line.utf8_lossy()) }
  }

  expect lines == ["co 300", "fan"]
}

test "a file that was cut or replaced is noticed" {
  var position = Position {}
  file = file_with("one\ntwo\n\n")
  var reader = file.reader()
  while position.next_line(edit reader, file.size()) is not none {}
  expect not position.is_in(file_with(each("", "one\n", "six\nten\n\neleven\n")))
}
