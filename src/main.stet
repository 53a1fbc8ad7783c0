// The command: reads a script, and saves the sale that it describes.
import cli
import io
import system
import ./patter
import ./sale
import ./soundtrack

// Turns an auctioneer's patter into music for a cinema piano.
data Options {
  script: cli.FileOrDash,  // what he says, or - for standard input
  wav: cli.FileOrDash,     // where to save the sound, or - to print it
  seed: u64 = 1927,        // chooses how the piano wavers
}

Options is cli.Cli { script as "SCRIPT", wav as "--wav FILE", seed as "--seed N" }

// The ways that a run can fail. Each one holds the message for the user.
type Failure = bad_script(Text) | bad_files(Text) | write_failed(Text)

fn read_sale(script: cli.FileOrDash) -> sale.Sale {
  bytes = io.reader_or_stdin(script.path()).read_all() catch e { fail Failure.bad_files("{e}") }
  text = bytes.utf8() else fail Failure.bad_script("the script isn't UTF-8 text")
  sale.conduct(patter.parse(text)) catch mistake {
    fail Failure.bad_script("line {mistake.line}: {mistake.message}")
  }
}

fn is_same_file(first: Path?, second: Path?) -> Bool {
  (some(a), some(b)) = (first, second) else return false
  io.is_same_file(a, b) catch e { fail Failure.bad_files("{e}") }
}

fn run(options: Options) {
  performance = read_sale(options.script)
  if is_same_file(options.script.path(), options.wav.path()) {
    fail Failure.bad_files("that would overwrite the script")
  }

  io.save_or_print(
    options.wav.path(),
    add => soundtrack.write(performance, options.seed, add),
  ) catch e {
    fail Failure.write_failed("{e}")
  }
}

fn report(exit_code: u8, message: Str) -> u8 {
  io.report(exit_code, "everything-must-go: {system.unquoted_line(message)}")
}

fn main() -> u8 {
  options = cli.read<Options>("everything-must-go") catch e { return cli.report(e) }
  run(options) catch failure {
    return match failure {
      :bad_script(message) => report(1, message)
      :bad_files(message) => report(2, message)
      :write_failed(message) => report(3, message)
    }
  }

  0
}
