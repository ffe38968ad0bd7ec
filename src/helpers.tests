// Helpers that the tests of several modules share. Those that run the command are in main.tests.
import big { Nat }
import ./counters { Ranges, ranges_of }
import ./report { report }
import ./results { compare_sources }
import ./saved_report { read_each }
import ./sources { Sources }
import ./witness { Witness }

// The report that the command prints, with --for if there's a range.
pub fn report_on(sources: Sources, range: Str?) -> Text {
  report(compare_sources(sources, range.map(option => ranges_of(option)) else Ranges(), 1))
}

pub fn read_all(report: Str, sources: Sources) -> List<Witness> {
  var witnesses = List<Witness>()
  read_each(report, sources, (witness, _) => witnesses.push(witness))
  witnesses
}

pub fn nat(number: i128) -> Nat { big.Integer.from_i128(number).magnitude }
