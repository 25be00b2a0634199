// How much may be stored. Each limit is far more than a school pond needs.
import error
import sql
import server/db { Tx }
import server/row

pub table Quota | most: Int | counted: Literal {
  pupils        | 200       | "pupils in a class"
  stages        | 500       | "life stages in a class"
  links         | 10_000    | "links in a class"
  observations  | 2_000     | "observations by one person"
  experiments   | 500       | "experiments by one person"
}

// Fails with 409 unless `adding` more rows fit beside those that `count` counts. The caller has to
// hold the class's lock, as every member's change does.
pub fn Quota.check(self, edit tx: Tx, count: sql.Statement<Int>, adding: Int = 1) {
  if row.required(tx.one<Int>(count)) > @most - adding {
    fail error.conflict("there can be at most {@most} {@counted}", code: "quota")
  }
}
