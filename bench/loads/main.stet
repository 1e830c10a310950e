// Times large demos on real threads, and fails if one takes longer than it should.

import ./budgets
import ./declaring
import ./measure { Wrong }
import ./reports
import ./tracing

fn main() {
  [load] = Env.args() else fail Wrong { what: "give the name of a load" }
  match load.utf8_lossy() {
    "declaring" => declaring.check_all()
    "reports" => reports.check_all()
    "tracing" => tracing.check_all()
    "budgets" => budgets.check_all()
    else => fail Wrong { what: "there's no such load" }
  }
}
