// Gathers the verdicts on a crawl's links, by destination.
import ./address { Address, Link }
import ./crawl { Crawl }
import ./page { Page }
import ./redirects { Answers }
import ./verdict { Failure, Verdict }

// The visits that link to one destination, nearest to home first. Each has the addresses that it
// uses.
pub type Referrers = Map<Size, List<Address>>

// A failure has no referrers only if it's the home page's. The sets have what wasn't checked.
pub data Findings {
  failures: Map<Failure, Referrers> = Map(),
  on_other_hosts: Set<Address> = Set(),
  excluded: Set<Address> = Set(),
  unasked: Set<Address> = Set(),
}

spec fn Findings.lists(self, failure: Failure, visit: Size) -> Bool {
  @failures.get(failure) is some(referrers) and referrers.has(visit)
}

pub fn gather(crawl: Crawl) -> Findings {
  // Each link that fails is listed, with the page that it's on.
  claim every visit in 0..crawl.visits.size {
    every reference in crawl.page_at(crawl.visits[visit].address).references {
      if verdict.of_link(crawl.answers, reference.link) is :failed(failure) {
        result.lists(failure, visit)
      }
    }
  }

  var findings = Findings {}
  findings.note(verdict.of_link(crawl.answers, Link { address: crawl.home }))
  for next in 0..crawl.visits.size {
    findings.add_page(crawl.answers, crawl.page_at(crawl.visits[next].address), next)
  }

  findings
}

fn Findings.add_page(edit self, answers: Answers, found: Page, visit: Size) {
  claim keeps(old self, self)
  claim every reference in found.references {
    if verdict.of_link(answers, reference.link) is :failed(failure) { @lists(failure, visit) }
  }

  for at, reference in found.references {
    invariant every done in found.references[..at] {
      if verdict.of_link(answers, done.link) is :failed(failure) { @lists(failure, visit) }
    }

    judged = verdict.of_link(answers, reference.link)
    if judged is :failed(failure) {
      @add_referrer(failure, visit, reference.link.address)
    } else {
      @note(judged)
    }
  }

  for written in found.malformed { @add_referrer(:malformed(written), visit, none) }
}

// Records a verdict, but not where its link is.
fn Findings.note(edit self, judged: Verdict) {
  claim keeps(old self, self)

  match judged {
    :works => {}
    :barred(target, :other_host) => _ = @on_other_hosts.add(target)
    :barred(target, :excluded) => _ = @excluded.add(target)
    :unasked(target) => _ = @unasked.add(target)
    :failed(failure) => _ = @failures.get_or_insert(failure, Map())
  }
}

fn Findings.add_referrer(edit self, failure: Failure, visit: Size, used: read Address?) {
  claim keeps(old self, self), @lists(failure, visit)

  edit addresses = @failures.get_or_insert(failure, Map()).get_or_insert(visit, [])
  if used is some(start) { addresses.push_unique(start) }
}

spec fn keeps(before: Findings, after: Findings) -> Bool {
  every failure: Failure {
    every visit: Size {
      if before.lists(failure, visit) { after.lists(failure, visit) }
    }
  }
}
