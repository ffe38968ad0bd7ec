// The formeq command. It reads the files, and leaves the rest to the other modules.
import cli
import io
import system
import ./counters { Ranges }
import ./report { report }
import ./results { compare_sources }
import ./saved_report
import ./sources { BadSource, Refusal, Source, Sources }
import ./tally { ErrorBits, Verdict }

// Compares two algebraic formulas at random points, modulo random 127-bit primes.
type Command =
  // exit with 0 if probably equal, 1 if different, or 3 if undecided
  | compare(first: cli.File, second: cli.File, CompareOptions)
  // check the witnesses in a report, and exit with 0 if all of them reproduce, or else with 1
  | replay(first: cli.File, second: cli.File, report: cli.File)

data CompareOptions {
  bits: ErrorBits = 128,  // make the chance of error at most 2^-N
  ranges: List<Text>,     // compare for each whole value in a range such as n=1..360
}

Command is cli.Cli
CompareOptions is cli.Cli { bits as "--bits N", ranges as "--for RANGE" }

const refusal_code = 2

table exit_code(verdict: Verdict) -> u8 {
  :probably_equal(_)       => 0
  :different               => 1
  :undefined or :too_large => 3
}

fn read_text(file: cli.File) -> Text {
  io.read_text(file.path()) catch e { fail Refusal { message: "{e}" } }
}

fn read_sources(first: cli.File, second: cli.File) -> Sources {
  Sources {
    first: Source { name: first.text(), text: read_text(first) },
    second: Source { name: second.text(), text: read_text(second) },
  }
}

fn print(text: Str) {
  io.with_stdout(add => add(text)) catch e { fail Refusal { message: "output was lost: {e}" } }
}

fn read_ranges(options: CompareOptions) -> Ranges {
  var ranges = Ranges()
  for text in options.ranges {
    ranges.add(text) catch problem { fail Refusal { message: "--for {text}: {problem.message}" } }
  }

  ranges
}

fn run_compare(take sources: Sources, options: CompareOptions) -> u8 {
  results = compare_sources(sources, read_ranges(options), options.bits)
  print(report(results))
  exit_code(results.whole().verdict)
}

fn run_replay(sources: Sources, file: cli.File) -> u8 {
  text = read_text(file)
  var results = List<Bool>()
  saved_report.read_each(text, sources, (witness, pair) => {
    results.push(witness.reproduces(pair))
  }) catch saved_report.Damage(damage) {
    fail Refusal { message: damage.describe(file.text()) }
  }

  for index, reproduces in results {
    print(
      "Witness {index + 1} {if reproduces { "reproduces exactly" } else { "doesn't reproduce" }}.\n"
    )
  }

  if results.has(false) { 1 } else { 0 }
}

fn run(command: Command) -> u8 {
  match command {
    :compare(first, second, options) => run_compare(read_sources(first, second), options)
    :replay(first, second, file) => run_replay(read_sources(first, second), file)
  }
}

fn main() -> u8 {
  command = cli.read<Command>("formeq") catch e { return cli.report(e) }
  run(command) catch e {
    message = match e {
      Refusal(refusal) => refusal.message
      BadSource(bad) => bad.describe()
    }

    io.report(refusal_code, "formeq: {system.unquoted_line(message)}")
  }
}
