// Times large demos on real threads, and fails if one takes longer than it should.

import ./budgets
import ./declaring
import ./measure { Wrong }
import ./reports
import ./starting
import ./tracing

fn main() {
  [load] = Env.args() else fail Wrong { what: "give the name of a load" }
  match load.utf8_lossy() {
    "declaring" => declaring.check_all()
    "reports" => reports.check_all()
    "tracing" => tracing.check_all()
    "budgets" => budgets.check_all()
    "beat" => starting.check_beat(sprites: 160, gap: 2, pixel: 874_960)
    "slow-beat" => starting.check_beat(sprites: 1000, gap: 15, pixel: 731_800)
    "layers" => starting.check_layers()
    "relay" => starting.check_relay()
    else => fail Wrong { what: "there's no such load" }
  }
}
