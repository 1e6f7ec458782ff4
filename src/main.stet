// Runs the command that the command line asks for, and chooses the exit code.
import cli
import io
import ./counts_command
import ./messages { Refusal, complain }
import ./options { Options, print_help }
import ./text_command

fn main() -> u8 {
  options = cli.read<Options>("collocate", prints_help: false) catch e {
    if e.reason != :help { return cli.report(e) }
    print_help(e.help)
    return 0
  }

  run(options) catch failure {
    return match failure {
      Refusal(refusal) => complain(refusal.exit_code(), refusal.message())
      io.Error(e) => complain(2, "{e}")
    }
  }

  0
}

fn run(options: Options) {
  match options.command {
    :text(text_options) => text_command.run(options, text_options)
    :counts(counts_options) => counts_command.run(options, counts_options)
  }
}
