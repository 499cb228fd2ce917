must be proved
must only panic explicitly

import ./constraints
import ./domain

fn main() {}
