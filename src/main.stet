// The formeq command. It reads the files, and leaves the rest to the other modules.
import cli
import io
import system
import ./comparison { compare }
import ./formula { Formula }
import ./pair { Pair }
import ./parser { parse }
import ./report { report }
import ./tally { ErrorBits, Verdict }

// Compares two algebraic formulas at random points, modulo random 127-bit primes.
type Command =
  // exit with 0 if probably equal, 1 if different, or 3 if undecided
  | compare(first: cli.File, second: cli.File, CompareOptions)

data CompareOptions {
  bits: ErrorBits = 128,  // make the chance of error at most 2^-N
}

Command is cli.Cli
CompareOptions is cli.Cli { bits as "--bits N" }

type Refusal { message: Text }

const refusal_code = 2

table exit_code(verdict: Verdict) -> u8 {
  :probably_equal(_)       => 0
  :different               => 1
  :undefined or :too_large => 3
}

fn read_text(file: cli.File) -> Text {
  io.read_text(file.path()) catch e { fail Refusal { message: "{e}" } }
}

fn parse_file(name: Str, source: Str) -> Formula {
  parse(source.trim_prefix("\u{feff}")) catch e {
    fail Refusal { message: "{name}:{e.line}:{e.column}: {e.message}" }
  }
}

fn read_pair(first: cli.File, second: cli.File) -> Pair {
  first_formula = parse_file(first.text(), read_text(first))
  second_formula = parse_file(second.text(), read_text(second))
  Pair(first_formula, second_formula) catch clash {
    fail Refusal {
      message: "{clash.name} is a named part in one formula, but a variable in the other",
    }
  }
}

fn print(text: Str) {
  io.with_stdout(add => add(text)) catch e { fail Refusal { message: "output was lost: {e}" } }
}

fn run(command: Command) -> u8 {
  match command {
    :compare(first, second, options) => {
      pair = read_pair(first, second)
      comparison = compare(pair, options.bits)
      print(report(pair, comparison))
      exit_code(comparison.whole().verdict())
    }
  }
}

fn main() -> u8 {
  command = cli.read<Command>("formeq") catch e { return cli.report(e) }
  run(command) catch e {
    io.report(refusal_code, "formeq: {system.unquoted_line(e.message)}")
  }
}
