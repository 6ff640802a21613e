// The terms that the crawl's claims use, and the lemmas behind them.
part of crawl

spec fn are_new(answers: Answers, wanted: [Address]) -> Bool {
  wanted.all_distinct(target => target) and every target in wanted { not answers.has(target) }
}

spec fn was_recorded(asked: Address, found: Answer) -> Bool {
  any Crawl.record(_, target, given) returned _ { target == asked and identical(given, found) }
}

spec fn are_old_or_recorded(before: Answers, after: Answers) -> Bool {
  every asked, found in after { before.has(asked) or was_recorded(asked, found) }
}

pub spec fn references_at(answers: Answers, location: Address) -> [Frozen<Reference>] {
  if answers.get(location) is some(:page(found)) { found.references } else { [] }
}

// Of the first `count` visits.
spec fn are_settled(answers: Answers, visits: [Visit], count: Int) -> Bool {
  opaque
  every at in 0..min(count, visits.size) {
    every reference in references_at(answers, visits[at].address) {
      is_settled(answers, reference.link.address)
    }
  }
}

proof fn visits_are_counted(crawl: Crawl) {
  claim crawl.visits.size <= crawl.asked_count

  asked = crawl.answers.entry_list().filter(entry => entry.value is not :barred(_))
  pigeonhole(crawl.visits, visit => visit.address, asked.map(entry => entry.key))
}

// Stands for any site at all, which may make up pages forever, or change as it's asked.
pub port AnySite {
  ask(batch: [Address]) -> List<Answer?>
}

// The crawl ends, so long as each batch is answered. `run` can't claim that, since main's `ask`
// waits.
pub fn ends_on_any_site(home: Address, limits: Limits) {
  claim terminates

  _ = run(home, limits, batch => AnySite.ask(batch))
}
