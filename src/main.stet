must be proved
must only panic explicitly

import ./timing

fn main() {}
