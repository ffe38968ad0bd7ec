// A point where the formulas, or some of their named parts, are defined and differ.
import ./evaluation { Point }
import ./pair { Mismatch, Pair }

pub data Witness { point: Point, mismatches: List<Mismatch> }

pub fn Witness.reproduces(self, pair: Pair) -> Bool {
  trial = pair.trial(@point)
  @mismatches.all(mismatch => trial.mismatch(mismatch.subject) == mismatch)
}
