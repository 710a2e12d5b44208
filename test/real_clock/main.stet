// Runs the checks that need the real clock, since a test's clock stands still while it computes.
// They're one program because `stet prove` proves the package again for each.

import ./large_searches
import ./sharing
import ./stops

fn main() {
  match Env.args() {
    ["large_searches"] => large_searches.check_all()
    ["sharing"] => sharing.check_all()
    ["stops"] => stops.check_all()
    else => panic("name the checks to run")
  }
}
