// Gathers the verdicts on a crawl's links, by destination.
import ./address { Address, Link }
import ./crawl { Crawl }
import ./verdict { Failure, Verdict }

// The visits that link to one destination, nearest to home first. Each has the addresses that it
// uses.
pub type Referrers = Map<Size, List<Address>>

// A failure has no referrers only if it's the home page's. The sets have what wasn't checked.
pub data Findings {
  failures: Map<Failure, Referrers> = Map(),
  on_other_hosts: Set<Address> = Set(),
  excluded: Set<Address> = Set(),
  unasked: Set<Address> = Set(),
}

pub fn gather(crawl: Crawl) -> Findings {
  var findings = Findings {}
  _ = findings.note(verdict.of_link(crawl.answers, Link { address: crawl.home }))

  for position, visit in crawl.visits {
    found = crawl.page_at(visit.address)
    for reference in found.references {
      if findings.note(verdict.of_link(crawl.answers, reference.link)) is some(failure) {
        findings.used_by(failure, position).push_unique(reference.link.address)
      }
    }

    for written in found.malformed { _ = findings.used_by(:malformed(written), position) }
  }

  findings
}

// Returns the verdict's failure, if it has one.
fn Findings.note(edit self, take judged: Verdict) -> Failure? {
  match judged {
    :works => {}
    :barred(target, :other_host) => _ = @on_other_hosts.add(target)
    :barred(target, :excluded) => _ = @excluded.add(target)
    :unasked(target) => _ = @unasked.add(target)
    :failed(failure) => {
      _ = @failures.get_or_insert(failure, Map())
      return failure
    }
  }

  none
}

fn Findings.used_by(edit self, failure: Failure, visit: Size) -> edit List<Address> {
  @failures.get_or_insert(failure, Map()).get_or_insert(visit, [])
}
