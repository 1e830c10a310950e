// The workers stop when they should, and join in when they're needed.

import overlap { Options, Pass }
import tasks
import ./measure { Wrong, add, check, with_buffers }

// `show` isn't called during a lead-in, so it can't stop one. A deadline has to.
pub fn check_deadline() {
  var sequence = with_buffers(["screen"])
  sequence.add_pass(Pass { name: "trail", effect: add(_, _, _, 1), updates: ["screen"] })

  options = Options { screen: "screen", budget_bytes: 400, start: 1_000_000_000_000 }
  _ = tasks.limit_waits(
    100ms,
    () => overlap.play(sequence, options, 0, (edit _, _) => :stop),
  ) catch e {
    return check(e is :canceled, "the reason that a long lead-in ended")
  }

  fail Wrong { what: "a long lead-in passed its deadline" }
}
