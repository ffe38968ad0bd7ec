// A point where the formulas, or some of their named parts, are defined and differ.
import ./evaluation { Point }
import ./pair { Mismatch, Pair, Subject }

const heading = "Witness modulo the prime "

pub data Witness { point: Point, mismatches: List<Mismatch> }

pub fn Witness.reproduces(self, pair: Pair) -> Bool {
  trial = pair.trial(@point)
  @mismatches.all(mismatch => trial.mismatch(mismatch.subject) == mismatch)
}

pub fn Witness.describe(self, pair: Pair) -> Text {
  var text = "{heading}{@point.prime}\n"
  for name, value in @point.variables { text.add("  {name} = {value}\n") }
  for mismatch in @mismatches {
    text.add("  {label(pair, mismatch.subject)}: {mismatch.first} != {mismatch.second}\n")
  }

  text
}

fn label(pair: Pair, subject: Subject) -> Text {
  match subject {
    :whole => "formula"
    :parts(first, second) => "part {pair.parts_label(first, second)}"
  }
}
