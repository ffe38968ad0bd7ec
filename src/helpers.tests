// Helpers that the tests of several modules share. Those that run the command are in main.tests.
import big { Nat }
import ./comparison { compare }
import ./counters { ranges_of }
import ./report { report, sweep_report }
import ./sources { Sources }
import ./sweep { sweep }
import ./witness { Witness, read_each }

// The report that the command prints, with --for if there's a range.
pub fn report_on(sources: Sources, range: Str?) -> Text {
  option = range else return report(sources.pair(), compare(sources.pair(), 1))
  ranges = ranges_of(option)
  sweep_report(sources.pair(ranges.combination(0)), ranges, sweep(sources, ranges, 1))
}

pub fn read_all(report: Str, sources: Sources) -> List<Witness> {
  var witnesses = List<Witness>()
  read_each(report, sources, (witness, _) => witnesses.push(witness))
  witnesses
}

pub fn nat(number: i128) -> Nat { big.Integer.from_i128(number).magnitude }
