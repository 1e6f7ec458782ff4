// Says on standard error what's wrong, and where.
import cli
import io
import system

pub type Place = option(Text) | line(source: Text, number: Int)

// With no file, this is a line of standard input.
pub fn line_of(file: cli.File?, number: Int) -> Place {
  :line(file?.text() else "standard input", number)
}

fn Place.label(self) -> Text {
  match self {
    :option(name) => name
    :line(source, number) => "{source}, line {number}"
  }
}

// Why a line or a value can't be used. The caller that knows its place makes this a Refusal.
pub data Invalid { reason: Text }

pub data Refusal { place: Place, reason: Text }

pub fn Refusal.message(self) -> Text { "{@place.label()}: {@reason}" }

pub fn Refusal.exit_code(self) -> u8 {
  match @place {
    :line(_, _) => 1
    :option(_) => 2
  }
}

pub fn warn(place: Place, message: Str) {
  Log.line(with_program_name("{place.label()}: warning: {message}"))
}

// Returns the exit code that it's given.
pub fn complain(exit_code: u8, message: Str) -> u8 {
  io.report(exit_code, with_program_name(message))
}

fn with_program_name(message: Str) -> LogLine { "collocate: {system.unquoted_line(message)}" }
