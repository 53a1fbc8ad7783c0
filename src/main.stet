// The command: reads a script, and saves the sale that it describes.
import cli
import io
import system
import ./patter
import ./sale
import ./score
import ./soundtrack

// Turns an auctioneer's patter into music for a cinema piano, and a score. With neither --wav nor
// --svg, it saves sale.wav and sale.svg.
data Options {
  script: cli.FileOrDash,  // what he says
  wav: cli.FileOrDash?,    // where to save the sound
  svg: cli.FileOrDash?,    // where to save the score
  seed: u64 = 1927,        // chooses how the piano wavers and the film flickers
}

Options is cli.Cli {
  script as "SCRIPT", wav as "--wav FILE", svg as "--svg FILE", seed as "--seed N"
}

type Format = wav | svg

// A file to make. With no path, it's printed.
data Output { format: Format, path: Path? }

// The ways that a run can fail. Each one holds the message for the user.
type Failure = bad_script(Text) | bad_files(Text) | write_failed(Text)

// A script's bytes, and what they were read from, if the system can say.
data Source { bytes: List<u8>, file: io.Stat? }

// What the shell has connected a standard stream to. A stream still works on a system that has no
// name for it, so there it's none.
fn behind(stream: Path) -> io.Stat? {
  io.stat(stream) catch _ { none }
}

// With no path it reads standard input, which the shell may have redirected from a file.
fn read_source(path: Path?) -> Source {
  if path is some(named) {
    return Source { bytes: io.reader(named).read_all(), file: io.stat(named) }
  }

  file = io.open_stdin() else return Source { bytes: io.read_stdin(), file: behind("/dev/stdin") }
  Source { bytes: file.read_all(), file: file.stat() }
}

// What's at an output's place now, if anything is.
fn Output.file(self) -> io.Stat? {
  path = @path else return behind("/dev/stdout")
  io.stat(path) catch e { fail Failure.write_failed("{e}") }
}

// Only a regular file keeps a script. A terminal or a socket can both give it and take an output.
fn Output.overwrites(self, source: Source) -> Bool {
  (some(file), some(script)) = (@file(), source.file) else return false
  script.kind is :file and file.is_same_file(script)
}

// A device such as /dev/null keeps neither output, so it can take both.
fn Output.shares_place(self, other: Output) -> Bool {
  (some(file), some(others)) = (@file(), other.file()) else return false
  file.kind is not :char_device and file.is_same_file(others)
}

fn sale_from(script: [u8]) -> sale.Sale {
  text = script.utf8() else fail Failure.bad_script("the script isn't UTF-8 text")
  sale.conduct(patter.parse(text)) catch mistake {
    fail Failure.bad_script("line {mistake.line}: {mistake.message}")
  }
}

fn outputs(options: Options) -> List<Output> {
  if options.wav is none and options.svg is none {
    return [Output { format: :wav, path: "sale.wav" }, Output { format: :svg, path: "sale.svg" }]
  }

  var named = List<Output>()
  if options.wav is some(file) { named.push(Output { format: :wav, path: file.path() }) }
  if options.svg is some(file) { named.push(Output { format: :svg, path: file.path() }) }
  named
}

fn save(output: Output, performance: sale.Sale, seed: u64) {
  io.save_or_print(output.path, add => match output.format {
    :wav => soundtrack.write(performance, seed, add)
    :svg => score.write(performance, seed, add)
  }) catch e {
    fail Failure.write_failed("{e}")
  }
}

fn run(options: Options) {
  // The sound and the score are of one sale, so nothing is saved if the script has a mistake.
  claim sale_from.calls.size <= 1
  claim before save(_, performance, seed) {
    seed == options.seed and any sale_from(_) returned conducted { conducted == performance }
  }

  claim never uses files except [files.read, save]

  one_place = Failure.bad_files("the sound and the score can't go to the same place")
  if options.wav is some(wav) and options.svg is some(svg) and wav.text() == svg.text() {
    fail one_place
  }

  source = read_source(options.script.path()) catch e { fail Failure.bad_files("{e}") }
  performance = sale_from(source.bytes)
  wanted = outputs(options)
  if wanted.any(output => output.overwrites(source)) {
    fail Failure.bad_files("that would overwrite the script")
  }

  if wanted is [sound, picture] and sound.shares_place(picture) { fail one_place }
  for index, output in wanted {
    // Two spellings of a new file's name can only be matched once it exists.
    if wanted[..index].any(saved => saved.shares_place(output)) { fail one_place }
    save(output, performance, options.seed)
  }
}

fn report(exit_code: u8, message: Str) -> u8 {
  io.report(exit_code, "everything-must-go: {system.unquoted_line(message)}")
}

fn main() -> u8 {
  options = cli.read<Options>("everything-must-go") catch e { return cli.report(e) }
  run(options) catch failure {
    return match failure {
      :bad_script(message) => report(1, message)
      :bad_files(message) => report(2, message)
      :write_failed(message) => report(3, message)
    }
  }

  0
}
