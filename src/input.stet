// Reads UTF-8 a line at a time, whether it's text, counts or a list.
import cli
import io
import unicode
import ./messages { Invalid, Refusal }

// Reads standard input if there's no file. If `handle` finds a line invalid, that line is refused.
pub fn for_each_line(file: cli.File?, handle: fn(Str, Int) fails Invalid) {
  var line_number = 0
  io.reader_or_stdin(file?.path()).each_line(bytes => {
    line_number += 1
    line = bytes.utf8() else fail Invalid { reason: "this line isn't UTF-8" }

    // Files that were joined leave their byte-order marks at the start of later lines.
    (_, unmarked) = unicode.split_prefix_where(line, c => c == '\u{feff}')
    handle(unmarked, line_number)
  }) catch Invalid { reason } {
    fail Refusal { place: messages.line_of(file, line_number), reason }
  }
}
