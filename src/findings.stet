// Gathers the verdicts on a crawl's links, by destination.
import ./address { Address, Link }
import ./crawl { Crawl }
import ./hosts { Host }
import ./page { Page }
import ./redirects { Answers }
import ./verdict { Failure, Verdict }

part proofs/findings

// The visits that link to one destination, nearest to home first. Each has the addresses that it
// uses.
pub type Referrers = Map<Size, Set<Address>>

// Where one failure was found. It has no referrers only if it's the home page's. If its destination
// couldn't be asked for, `spellings` has each way that the site writes it.
pub data Finding { referrers: Referrers = Map(), spellings: Set<Text> = Set() }

// The sets have what wasn't checked. `missed_docs` is the docs host, if it had to get a request and
// got none.
pub data Findings {
  failures: Map<Failure, Finding> = Map(),
  on_other_hosts: Set<Address> = Set(),
  excluded: Set<Address> = Set(),
  unasked: Set<Address> = Set(),
  missed_docs: Host? = none,
}

// `docs` is the docs host, if it has to get a request.
pub fn gather(crawl: Crawl, docs: Host? = none) -> Findings {
  // Each link that fails is listed, with the page that it's on.
  claim every visit in 0..crawl.visits.size {
    every reference in crawl.page_at(crawl.visits[visit].address).references {
      if verdict.of_link(crawl.answers, reference.link) is :failed(failure) {
        result.lists(failure, visit)
      }
    }
  }

  // So is each that isn't an address. One that wasn't checked is counted, and so is the home page.
  claim every visit in 0..crawl.visits.size {
    found = crawl.page_at(crawl.visits[visit].address)
    (every written in found.malformed { result.lists(:malformed(written), visit) })
      and every reference in found.references {
        result.has(verdict.of_link(crawl.answers, reference.link))
      }
  }

  claim result.has(verdict.of_link(crawl.answers, Link { address: crawl.home }))

  // A page is only listed for a failure that one of its own links has.
  claim every failure: Failure {
    every visit: Size {
      if result.lists(failure, visit) {
        visit < crawl.visits.size
          and is_on(crawl.answers, crawl.page_at(crawl.visits[visit].address), failure)
      }
    }
  }

  // Nothing is listed as dead or missing unless its own answer shows that.
  claim result.is_fair(crawl.answers)

  // A docs host that got no request is never passed over, and no other is called missed.
  claim if docs is some(host) and not got_request(crawl.answers, host) {
    result.missed_docs == host or (crawl.stop == :interrupted and not result.unasked.is_empty())
  }

  claim if result.missed_docs is some(host) {
    docs == host and not got_request(crawl.answers, host)
  }

  var findings = Findings {}
  findings.note(verdict.of_link(crawl.answers, Link { address: crawl.home }))
  for next in 0..crawl.visits.size {
    findings.add_page(crawl.answers, crawl.page_at(crawl.visits[next].address), next)
  }

  findings.add_redirect_spellings(crawl.answers)
  if docs is some(host) and not may_have_asked(crawl, findings.unasked, host) {
    findings.missed_docs = host
  }

  findings
}

pub fn Findings.of(self, failure: Failure) -> read Finding {
  @failures.get(failure) else panic("it's one of `failures`")
}

// A request that was interrupted has no answer, and can't be told from one that was never made.
fn may_have_asked(crawl: Crawl, unasked: Set<Address>, host: Host) -> Bool {
  crawl.answers.any((target, found) => host.serves(target) and found.took_request())
    or (crawl.stop == :interrupted and unasked.any(target => host.serves(target)))
}

fn Findings.add_page(edit self, answers: Answers, found: Page, visit: Size) {
  claim keeps(old self, self)
  claim every reference in found.references {
    if verdict.of_link(answers, reference.link) is :failed(failure) { @lists(failure, visit) }
  }

  claim every reference in found.references { @has(verdict.of_link(answers, reference.link)) }
  claim every written in found.malformed { @lists(:malformed(written), visit) }
  claim adds_only_from(old self, self, answers, found, visit)
  claim if (old self).is_fair(answers) { @is_fair(answers) }

  for at, reference in found.references {
    invariant keeps(old self, self) and adds_only_from(old self, self, answers, found, visit)
    invariant if (old self).is_fair(answers) { @is_fair(answers) }
    invariant every done in found.references[..at] { @has(verdict.of_link(answers, done.link)) }
    invariant every done in found.references[..at] {
      if verdict.of_link(answers, done.link) is :failed(failure) { @lists(failure, visit) }
    }

    judged = verdict.of_link(answers, reference.link)
    if judged is :failed(failure) {
      @add_referrer(failure, visit, reference.link.address)
    } else {
      @note(judged)
    }
  }

  for written in found.malformed {
    invariant if (old self).is_fair(answers) { @is_fair(answers) }

    @add_referrer(:malformed(written), visit, none)
    @add_spelling(:malformed(written), written)
  }

  for spelling in found.bare_percents {
    @add_spelling(:bare_percent(spelling.address), spelling.written)
  }
}

// Records a verdict, but not where its link is.
fn Findings.note(edit self, judged: Verdict) {
  claim keeps(old self, self), @has(judged)
  claim every other: Failure {
    if @failures.has(other) { (old @failures).has(other) or judged == :failed(other) }
  }

  claim every other: Failure {
    every visit: Size { @lists(other, visit) == (old self).lists(other, visit) }
  }

  match judged {
    :works => {}
    :barred(target, :other_host) => _ = @on_other_hosts.add(target)
    :barred(target, :excluded) => _ = @excluded.add(target)
    :unasked(target) => _ = @unasked.add(target)
    :failed(failure) => _ = @failures.get_or_insert(failure, Finding {})
  }
}

fn Findings.add_referrer(edit self, failure: Failure, visit: Size, used: read Address?) {
  claim keeps(old self, self), @lists(failure, visit)
  claim every other: Failure {
    if @failures.has(other) { (old @failures).has(other) or other == failure }
  }

  claim every other: Failure {
    every at: Size {
      if @lists(other, at) {
        (old self).lists(other, at) or (other == failure and at == visit)
      }
    }
  }

  edit addresses =
    @failures.get_or_insert(failure, Finding {}).referrers.get_or_insert(visit, Set())
  if used is some(start) { addresses.add(start) }
}

// These come after the pages' spellings, so that a failure is headed by a link if there is one.
fn Findings.add_redirect_spellings(edit self, answers: Answers) {
  claim differ_only_in_spellings(old self, self), keeps(old self, self)
  claim if (old self).is_fair(answers) { @is_fair(answers) }

  for _, found in answers {
    if found is :moved(redirect) and redirect.to.address.has_bare_percent() {
      @add_spelling(:bare_percent(redirect.to.address), redirect.written)
    }
  }
}

// Does nothing unless the failure was found. A bare % isn't one if it's excluded, for instance.
fn Findings.add_spelling(edit self, failure: Failure, written: Str) {
  claim differ_only_in_spellings(old self, self)

  if edit @failures.get(failure) is some(finding) { finding.spellings.add(written) }
}
