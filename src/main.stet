// The formeq command. It reads the files, and leaves the rest to the other modules.
import cli
import io
import system
import ./comparison { compare }
import ./pair { Pair }
import ./report { report }
import ./sources { Refusal, Source, Sources }
import ./tally { ErrorBits, Verdict }
import ./witness

// Compares two algebraic formulas at random points, modulo random 127-bit primes.
type Command =
  // exit with 0 if probably equal, 1 if different, or 3 if undecided
  | compare(first: cli.File, second: cli.File, CompareOptions)
  // check the witnesses in a report, and exit with 0 if all of them reproduce, or else with 1
  | replay(first: cli.File, second: cli.File, report: cli.File)

data CompareOptions {
  bits: ErrorBits = 128,  // make the chance of error at most 2^-N
}

Command is cli.Cli
CompareOptions is cli.Cli { bits as "--bits N" }

const refusal_code = 2

table exit_code(verdict: Verdict) -> u8 {
  :probably_equal(_)       => 0
  :different               => 1
  :undefined or :too_large => 3
}

fn read_text(file: cli.File) -> Text {
  io.read_text(file.path()) catch e { fail Refusal { message: "{e}" } }
}

fn read_sources(first: cli.File, second: cli.File) -> Sources {
  Sources {
    first: Source { name: first.text(), text: read_text(first) },
    second: Source { name: second.text(), text: read_text(second) },
  }
}

fn print(text: Str) {
  io.with_stdout(add => add(text)) catch e { fail Refusal { message: "output was lost: {e}" } }
}

fn run_compare(pair: Pair, options: CompareOptions) -> u8 {
  comparison = compare(pair, options.bits)
  print(report(pair, comparison))
  exit_code(comparison.whole().verdict())
}

fn run_replay(sources: Sources, file: cli.File) -> u8 {
  text = read_text(file)
  var results = List<Bool>()
  witness.read_each(text, sources, (found, pair) => {
    results.push(found.reproduces(pair))
  }) catch witness.Damage(damage) {
    fail Refusal { message: "{file.text()}:{damage.line}: {damage.problem.message}" }
  }

  if results.is_empty() { fail Refusal { message: "{file.text()} has no witness" } }

  for index, reproduces in results {
    print(
      "Witness {index + 1} {if reproduces { "reproduces exactly" } else { "doesn't reproduce" }}.\n"
    )
  }

  if results.has(false) { 1 } else { 0 }
}

fn run(command: Command) -> u8 {
  match command {
    :compare(first, second, options) => run_compare(read_sources(first, second).pair(), options)
    :replay(first, second, file) => run_replay(read_sources(first, second), file)
  }
}

fn main() -> u8 {
  command = cli.read<Command>("formeq") catch e { return cli.report(e) }
  run(command) catch e {
    io.report(refusal_code, "formeq: {system.unquoted_line(e.message)}")
  }
}
