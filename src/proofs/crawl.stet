// The terms that the crawl's claims use, and the lemmas behind them.
part of crawl

spec fn are_new(answers: Answers, wanted: [Address]) -> Bool {
  wanted.all_distinct(target => target) and every target in wanted { not answers.has(target) }
}

spec fn was_recorded(asked: Address, found: Answer) -> Bool {
  any Crawl.record(_, target, given) returned _ { target == asked and identical(given, found) }
}

spec fn are_old_or_recorded(before: Answers, after: Answers) -> Bool {
  every asked, found in after { before.has(asked) or was_recorded(asked, found) }
}

pub spec fn references_at(answers: Answers, location: Address) -> [Frozen<Reference>] {
  if answers.get(location) is some(:page(found)) { found.references } else { [] }
}

// Of the first `count` visits.
spec fn are_settled(answers: Answers, visits: [Visit], count: Int) -> Bool {
  opaque
  every at in 0..min(count, visits.size) {
    every reference in references_at(answers, visits[at].address) {
      is_settled(answers, reference.link.address)
    }
  }
}

proof fn visits_are_counted(crawl: Crawl) {
  claim crawl.visits.size <= crawl.asked_count

  asked = crawl.answers.entry_list().filter(entry => entry.value.took_request())
  pigeonhole(crawl.visits, visit => visit.address, asked.map(entry => entry.key))
}

// Stands for any site at all, which may make up pages forever, or change as it's asked.
pub port AnySite {
  ask(batch: [Address]) -> List<Answer?>
}

// The crawl ends, so long as each batch is answered. `run` can't claim that, since main's `ask`
// waits.
pub fn ends_on_any_site(home: Address, limits: Limits) {
  claim terminates

  _ = run(home, limits, batch => AnySite.ask(batch))
}

// ## Click paths

spec fn is_page(answers: Answers, location: Address) -> Bool {
  answers.get(location) is some(:page(_))
}

spec fn is_clicked_on(answers: Answers, location: Address, link: Link) -> Bool {
  any reference in references_at(answers, location) {
    reference.use is :clicked and reference.link == link
  }
}

// One click on the page at `from` takes a browser to the page at `to`.
spec fn leads_to(answers: Answers, from: Address, to: Address) -> Bool {
  is_page(answers, to) and any reference in references_at(answers, from) {
    reference.use is :clicked and landing(answers, reference.link.address) == to
  }
}

// Whether a visitor can start at the home page, and click through these visits.
spec fn Crawl.is_walk(self, path: [Size]) -> Bool {
  path.size > 0
    and (every step in path { step < @visits.size })
    and @visits[path[0]].address == landing(@answers, @home)
    and every step in 1..path.size {
      leads_to(@answers, @visits[path[step - 1]].address, @visits[path[step]].address)
    }
}

spec fn Crawl.has_shortest_path(self, visit: Size) -> Bool {
  opaque
  @is_real(visit) and every other: List<Size> {
    if @is_walk(other) and other.last() == visit { clicks(@visits, visit) < other.size }
  }
}

// The visit is the home page, or is one click from the visit that it names.
spec fn Crawl.is_real(self, at: Int) -> Bool {
  visit = @visits.get(at) else return false
  match visit.from {
    some(parent) =>
      @visits.get(parent) is some(earlier) and leads_to(@answers, earlier.address, visit.address)
    none => visit.address == landing(@answers, @home)
  }
}

// How many clicks a visit's path has.
spec fn clicks(visits: [Visit], at: Int) -> Int {
  claim result >= 0
  decreases max(at, 0)

  if visits.get(at) is some(visit) and visit.from is some(parent) and parent < at {
    clicks(visits, parent) + 1
  } else {
    0
  }
}

spec fn Crawl.has_reached_end_of(self, link: Link) -> Bool {
  if is_page(@answers, landing(@answers, link.address)) {
    @reached.has(landing(@answers, link.address))
  } else {
    true
  }
}

// Each page that's a click from one of the first `count` visits has been reached.
spec fn Crawl.has_explored(self, count: Int) -> Bool {
  every at in 0..min(count, @visits.size) {
    every to: Address {
      if leads_to(@answers, @visits[at].address, to) { @reached.has(to) }
    }
  }
}

// What holds once the links on the first `done` visits have been clicked, in order.
spec fn Crawl.is_breadth_first(self, done: Int) -> Bool {
  opaque
  @has_explored(done)
    and (every at in 0..@visits.size { @is_real(at) and parent_of(@visits, at) <= done })
    and (every later in 0..@visits.size {
      every sooner in 0..later { parent_of(@visits, sooner) <= parent_of(@visits, later) }
    })
    and every at in 0..@visits.size {
      every sooner in 0..min(parent_of(@visits, at), at) {
        not leads_to(@answers, @visits[sooner].address, @visits[at].address)
      }
    }
}

spec fn parent_of(visits: [Visit], at: Int) -> Int {
  if visits.get(at) is some(visit) and visit.from is some(parent) { parent } else { -1 }
}

// New answers add no click to a page whose links were settled, and take none away.
proof fn answers_keep_the_order(before: Crawl, after: Crawl, done: Int) {
  require before.is_breadth_first(done), redirects.keeps(before.answers, after.answers)
  require identical(after.answers, before.answers)
    or are_settled(before.answers, before.visits, done)
  require after.home == before.home,
    after.visits == before.visits,
    identical(after.reached, before.reached)
  claim after.is_breadth_first(done)

  redirects.landing_is_kept(before.answers, after.answers)

  prove every at in 0..before.visits.size {
    every to: Address {
      if leads_to(before.answers, before.visits[at].address, to) {
        leads_to(after.answers, before.visits[at].address, to)
      }
    }
  }

  prove every at in 0..min(done, before.visits.size) {
    every to: Address {
      if leads_to(after.answers, before.visits[at].address, to) {
        leads_to(before.answers, before.visits[at].address, to)
      }
    }
  }
}

// A page that's new can't be a click from any visit before the one at hand.
proof fn a_visit_keeps_the_order(before: Crawl, after: Crawl, done: Int) {
  spec new = before.visits.size

  require before.is_breadth_first(done),
    identical(after.answers, before.answers),
    after.home == before.home
  require before.visits.is_prefix_of(after.visits), after.visits.size == new + 1
  require every location in before.reached { after.reached.has(location) }
  require not before.reached.has(after.visits[new].address), after.is_real(new)
  require if new == 0 { done == 0 } else { parent_of(after.visits, new) == done }

  claim after.is_breadth_first(done)

  prove every at in 0..new {
    after.visits[at] == before.visits[at]
      and parent_of(after.visits, at) == parent_of(before.visits, at)
  }

  prove after.has_explored(done)
}

// Visits are in the order of their distance from home.
proof fn clicks_rise(crawl: Crawl, sooner: Int, later: Int) {
  require crawl.is_breadth_first(crawl.visits.size), 0 <= sooner <= later < crawl.visits.size
  claim clicks(crawl.visits, sooner) <= clicks(crawl.visits, later)
  decreases later

  if sooner > 0 and sooner < later {
    clicks_rise(crawl, parent_of(crawl.visits, sooner), parent_of(crawl.visits, later))
  }
}

proof fn no_walk_is_shorter(crawl: Crawl, walk: [Size], step: Int) {
  require crawl.is_breadth_first(crawl.visits.size), crawl.is_walk(walk), 0 <= step < walk.size
  claim clicks(crawl.visits, walk[step]) <= step
  decreases step

  if step > 0 and walk[step] > 0 {
    no_walk_is_shorter(crawl, walk, step - 1)
    clicks_rise(crawl, parent_of(crawl.visits, walk[step]), walk[step - 1])
  }
}

proof fn paths_are_shortest(crawl: Crawl) {
  require crawl.is_breadth_first(crawl.visits.size)
  claim crawl.has_explored(crawl.visits.size)
  claim every visit in 0..crawl.visits.size { crawl.has_shortest_path(visit) }

  prove every walk: List<Size> {
    if crawl.is_walk(walk) { clicks(crawl.visits, walk[walk.size - 1]) < walk.size }
  } by {
    no_walk_is_shorter(crawl, walk, walk.size - 1)
  }
}
