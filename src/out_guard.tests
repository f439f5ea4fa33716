// What can't be tried through the command. The guard's other tests are in command/saving.tests.
import system { FakeDisk }
import ./log { Piece, columns, text_of }
import ./testing/samples { small_log }

test "an --out that can't be read is refused, since it may be a log"
    with Fs, Disk, FileInfo, FileControl = FakeDisk.new() {
  Fs.files["out"] = copy small_log.bytes
  Fs.denied = ["out"]
  expect check_out_is_not_a_log("out") fails :cannot_start(
    "can't tell whether --out is a log: \"out\": access is denied"
  )
}

test "once a file's first row has ended, nothing after it changes whether it has a header" (
  before: List<Piece>,
  after: List<Piece>,
) {
  names = columns.join(each(",", ";", "\t", "|"))
  text = "{text_of(before, ',')}{names}{text_of(after, ',')}\n{names}\n"
  for end in 0..text.size {
    if has_first_row(text[..end]) { expect has_header(text[..end]) == has_header(text) }
  }
}
