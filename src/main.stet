must be proved
must only panic explicitly

import ./constraints

fn main() {}
