// Runs one suite of large scenes, and prints how long each took. test/speed.sh runs them all.
//
// A new scene belongs in calls/, under the call that it times. A suite in varied/ changes one thing
// about its scenes, to show that the time doesn't depend on it. Rows that several suites use are in
// rows.stet.
import ./calls/fitting
import ./calls/packing
import ./calls/paging
import ./varied/clearances
import ./varied/distances
import ./varied/orders
import ./varied/piles

type Suite = packing | fitting | paging | clearances | distances | orders | piles

fn main() -> u8 {
  [name] = Env.args() else return usage()
  suite = Suite.from_name(name) else return usage()
  match suite {
    :packing => packing.run()
    :fitting => fitting.run()
    :paging => paging.run()
    :clearances => clearances.run()
    :distances => distances.run()
    :orders => orders.run()
    :piles => piles.run()
  }

  0
}

fn usage() -> u8 {
  Log.line("Name one of these suites: {Suite.all}")
  2
}
