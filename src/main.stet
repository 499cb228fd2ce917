must be proved
must only panic explicitly

import ./report
import ./loading

fn main() {}
