must be proved
must only panic explicitly

import ./ranking
import ./statements

fn main() {}
