// The failing endpoints of a ledger, ranked by how far they miss.

import ./domain { Domain }
import ./ledger { Ledger }
import ./totals { Totals }

pub data Violator { clock: Text, endpoint: Text, totals: Totals }

// Ties go to the larger total and then to the names, so the order of the checks doesn't matter.
fn Violator.ranks_before(self, other: Violator) -> Bool {
  (@totals.both.worst, @totals.both.total, @endpoint[..], @clock[..])
    < (other.totals.both.worst, other.totals.both.total, other.endpoint[..], other.clock[..])
}

fn violators_of(clock: Text, domain: Domain) -> List<Violator> {
  claim every name, totals in domain.endpoints {
    totals.both.failing == 0 or any row in result { row.clock == clock and row.endpoint == name }
  }

  claim every row in result {
    row.clock == clock
      and row.totals.both.failing > 0
      and identical(domain.endpoints.get(row.endpoint), row.totals)
  }

  claim result.all_distinct(row => row.endpoint)
  claim result.sum(row => row.totals.both.total) == domain.totals.both.total

  var rows = List<Violator>()
  for endpoint, totals in domain.endpoints {
    // No endpoint is listed twice, since those that are listed don't come again.
    invariant rows.all_distinct(row => row.endpoint)
    invariant every row in rows { not _rest.has(row.endpoint) }
    invariant rows.sum(row => row.totals.both.total)
      == domain.totals.both.total - _rest.entry_list().sum(entry => entry.value.both.total)

    if totals.both.failing > 0 { rows.push(Violator { clock, endpoint, totals }) }
  }

  rows
}

pub fn violators(ledger: Ledger) -> List<Violator> {
  // Every failing endpoint is listed.
  claim every clock, domain in ledger.domains {
    every name, totals in domain.endpoints {
      totals.both.failing == 0 or any row in result { row.clock == clock and row.endpoint == name }
    }
  }

  // Each row is a failing endpoint, with the ledger's numbers.
  claim every row in result {
    row.totals.both.failing > 0 and identical(row.totals, ledger.endpoint(row.clock, row.endpoint))
  }

  // None is listed twice, so the rows can be counted and added up.
  claim result.all_distinct(row => (row.clock, row.endpoint))
  claim result.sum(row => row.totals.both.total) == ledger.totals.both.total

  claim every i in 1..result.size {
    result[i - 1].totals.both.worst <= result[i].totals.both.worst
  }

  var rows = List<Violator>()
  for clock, domain in ledger.domains {
    invariant every row in rows { not _rest.has(row.clock) }
    invariant rows.all_distinct(row => (row.clock, row.endpoint))
    invariant rows.sum(row => row.totals.both.total)
      == ledger.totals.both.total - _rest.entry_list().sum(entry => entry.value.totals.both.total)

    rows.append(violators_of(clock, domain))
  }

  rows.sort_with((a, b) => a.ranks_before(b))
  rows
}
