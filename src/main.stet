// The formeq command. It reads the files, and leaves the rest to the other modules.
import cli
import io
import parallel
import system
import ./comparison { compare }
import ./formula { Formula }
import ./pair { Pair }
import ./parser { parse }
import ./report { report }
import ./tally { ErrorBits, Verdict }
import ./witness

// Compares two algebraic formulas at random points, modulo random 127-bit primes.
type Command =
  // exit with 0 if probably equal, 1 if different, or 3 if undecided
  | compare(first: cli.File, second: cli.File, CompareOptions)
  // check the witnesses in a report, and exit with 0 if all of them reproduce, or else with 1
  | replay(first: cli.File, second: cli.File, report: cli.File)

data CompareOptions {
  bits: ErrorBits = 128,  // make the chance of error at most 2^-N
}

Command is cli.Cli
CompareOptions is cli.Cli { bits as "--bits N" }

type Refusal { message: Text }

const refusal_code = 2

table exit_code(verdict: Verdict) -> u8 {
  :probably_equal(_)       => 0
  :different               => 1
  :undefined or :too_large => 3
}

fn read_text(file: cli.File) -> Text {
  io.read_text(file.path()) catch e { fail Refusal { message: "{e}" } }
}

fn parse_file(name: Str, source: Str) -> Formula {
  parse(source.trim_prefix("\u{feff}")) catch e {
    fail Refusal { message: "{name}:{e.line}:{e.column}: {e.message}" }
  }
}

fn read_pair(first: cli.File, second: cli.File) -> Pair {
  (first_source, second_source) = (read_text(first), read_text(second))
  (first_formula, second_formula) = parallel.both_complete(
    () => parse_file(first.text(), first_source),
    () => parse_file(second.text(), second_source),
  )
  Pair(first_formula, second_formula) catch clash {
    fail Refusal {
      message: "{clash.name} is a named part in one formula, but a variable in the other",
    }
  }
}

fn print(text: Str) {
  io.with_stdout(add => add(text)) catch e { fail Refusal { message: "output was lost: {e}" } }
}

fn run_compare(pair: Pair, options: CompareOptions) -> u8 {
  comparison = compare(pair, options.bits)
  print(report(pair, comparison))
  exit_code(comparison.whole().verdict())
}

fn run_replay(pair: Pair, file: cli.File) -> u8 {
  text = read_text(file)
  witnesses = witness.read_all(text, pair) catch damage {
    fail Refusal { message: "{file.text()}:{damage.line}: {damage.problem.message}" }
  }

  if witnesses.is_empty() { fail Refusal { message: "{file.text()} has no witness" } }

  results = witnesses.map(found => found.reproduces(pair))
  for index, reproduces in results {
    print(
      "Witness {index + 1} {if reproduces { "reproduces exactly" } else { "doesn't reproduce" }}.\n"
    )
  }

  if results.has(false) { 1 } else { 0 }
}

fn run(command: Command) -> u8 {
  match command {
    :compare(first, second, options) => run_compare(read_pair(first, second), options)
    :replay(first, second, file) => run_replay(read_pair(first, second), file)
  }
}

fn main() -> u8 {
  command = cli.read<Command>("formeq") catch e { return cli.report(e) }
  run(command) catch e {
    io.report(refusal_code, "formeq: {system.unquoted_line(e.message)}")
  }
}
