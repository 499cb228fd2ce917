must be proved
must only panic explicitly

import ./ranking
import ./loading

fn main() {}
