must be proved
must only panic explicitly

import ./constraints
import ./totals

fn main() {}
