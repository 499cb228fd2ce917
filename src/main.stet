must be proved
must only panic explicitly

import ./ranking

fn main() {}
