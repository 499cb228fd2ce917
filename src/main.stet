must be proved
must only panic explicitly

import ./ledger

fn main() {}
