// Keeps --out from replacing a log. There are two checks, and the claim on `run` says that nothing
// is saved without both. This is a part of main, since no other module may use files.
part of main

// Refuses the very file that's to be read, by any name or link.
fn check_out_is_not_input(input: Path, out: Path) {
  is_input = io.is_same_file(input, out) catch e { fail Failure.cannot_start("{e}") }
  if is_input { fail Failure.cannot_start("--out is the log itself") }
}

// Refuses any file that has a log's header. The log can come through a pipe, so only what's in a
// file can tell whether it's one. A file that can't be read may be one too.
fn check_out_is_not_a_log(out: Path) {
  is_log = is_ticket_log(out) catch e {
    fail Failure.cannot_start("can't tell whether --out is a log: {e}")
  }

  if is_log { fail Failure.cannot_start("--out is a ticket log") }
}

fn is_ticket_log(path: Path) -> Bool {
  // Reading from a pipe or a device could wait forever, or take another program's input.
  stat = io.stat(path) else return false
  if stat.kind != :file or stat.size == 0 { return false }

  // A header can be of any length, but the rest of a large file needn't be read.
  var input = io.reader(path), wanted = 4096
  while input.fill(wanted) >= wanted and not has_first_row(input.buffered()) { wanted *= 2 }
  has_header(input.buffered())
}

// Whether a file that starts like this has a log's header. What follows needn't even be text.
fn has_header(start: [u8]) -> Bool {
  text = start.utf8_lossy()
  var reader = Reader(text, header.separator_of(text))
  header.check_columns(header.read_names(edit reader), reader.line()) catch _ { return false }
  true
}

// Whether this is enough of a file for `has_header`: with every separator, its first row has ended.
fn has_first_row(start: [u8]) -> Bool {
  last_break = start.find_last('\n') else return false
  whole_lines = start[..last_break + 1].utf8_lossy()
  header.separators.all(separator => {
    var reader = Reader(whole_lines, separator)
    reader.next_filled() catch csv.ParseError(e) { e.kind != :unclosed_quote }
  })
}
