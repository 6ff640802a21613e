// Walks a site breadth first, so that each page is first reached by a shortest click path. It does
// no I/O itself, and the order in which answers arrive can't change its result.
import ./address { Address, Link }
import ./answer { Answer }
import ./page { Page, Reference, SharedReferences }
import ./redirects { Answers, is_settled, landing }
import ./traps { Look, Series }

part proofs/crawl

pub type Positive = Int where 1 <= it

pub const default_max_series = 100
pub const default_max_addresses = 100_000

// `max_series` is how many pages may continue one series. `max_addresses` ends any other trap.
pub data Limits {
  max_series: Size = default_max_series,
  max_addresses: Positive = default_max_addresses,
}

// A page whose links are checked. `from` is the position of the visit that first linked to it.
pub data Visit { address: Address, from: Size?, look: Look }

// Why some links were never asked about.
pub type Stop = too_many_addresses | interrupted

// `held_back` has each page that was fetched but not visited, and the series that it continues.
pub type Crawl {
  pub readonly home: Address,
  pub readonly limits: Limits,
  pub readonly answers: Answers = Map(),
  pub readonly visits: List<Visit> = [],
  pub readonly asked_count: Size = 0,
  pub readonly stop: Stop? = none,
  pub readonly held_back: Map<Address, Series> = Map(),
  series_sizes: Map<Series, Int> = Map(),
  reached: Set<Address> = Set(),
  references: SharedReferences = SharedReferences(),
  asked: ProofOnly<List<Address>> = proof_only([]),
}
  // No address is asked for twice, in one batch or in two.
  claim @asked.all_distinct(target => target)
  claim @stop is not none or every target in @asked { @answers.has(target) }
  // No more addresses are asked for than the limit allows. Only those that took a request count.
  claim @asked_count == @answers.values().count(found => found.took_request())
  claim @asked_count <= @limits.max_addresses
  claim if @stop == :too_many_addresses { @asked_count == @limits.max_addresses }
  // Only pages are visited, and none twice.
  claim every visit in @visits {
    @answers.get(visit.address) is some(:page(_)) and @reached.has(visit.address)
  }
  claim @visits.all_distinct(visit => visit.address)
  claim every at, visit in @visits {
    if visit.from is some(parent) { parent < at } else { at == 0 }
  }
  // Each page that a click has led to is either visited or held back.
  claim every location in @reached { @answers.get(location) is some(:page(_)) }
  claim @reached.size == @visits.size + @held_back.size
  claim every location, _ in @held_back { @reached.has(location) }
  claim every location in @reached {
    @held_back.has(location) != any visit in @visits { visit.address == location }
  }

// Bounds how many new pages are held before they're recorded.
const batch_size = 500

// `ask` returns an answer for each address, in order, or none for those that it was kept from.
pub fn run(home: Address, limits: Limits, ask: fn([Address]) -> List<Answer?>) -> Crawl {
  // The crawl has no answer but those that it recorded.
  claim every asked, found in result.answers { was_recorded(asked, found) }
  claim result.home == home and result.limits == limits

  // Unless it says why it stopped, it has followed every link on each visited page to its end.
  claim result.stop is not none or is_settled(result.answers, home)
  claim result.stop is not none or are_settled(result.answers, result.visits, result.visits.size)

  // It reaches the home page, and each page that's a click from a visited one.
  claim if is_page(result.answers, landing(result.answers, home)) { result.visits.size > 0 }
  claim result.has_explored(result.visits.size)

  // Each visit's click path is real, and there's no shorter one through the visited pages.
  claim every visit in 0..result.visits.size { result.has_shortest_path(visit) }

  claim result.visits.size <= limits.max_addresses

  var crawl = Crawl { home, limits }
  crawl.settle([Link { address: home }], ask)
  crawl.click(Link { address: home }, none)

  // Each round takes the pages that are one more click from home.
  var done = 0
  while done < crawl.visits.size {
    // Each of the claims above holds for the visits that are done.
    invariant every asked, found in crawl.answers { was_recorded(asked, found) }
    invariant crawl.stop is not none or is_settled(crawl.answers, home)
    invariant crawl.stop is not none or are_settled(crawl.answers, crawl.visits, done)
    invariant if is_page(crawl.answers, landing(crawl.answers, home)) { crawl.visits.size > 0 }
    invariant crawl.is_breadth_first(done)
    invariant done <= crawl.visits.size <= limits.max_addresses
    decreases limits.max_addresses - done

    end = crawl.visits.size
    spec before = crawl
    crawl.settle(crawl.unasked_links(done, end), ask)
    proof redirects.landing_is_kept(before.answers, crawl.answers)
    proof answers_keep_the_order(before, crawl, done)

    for from in done..end {
      invariant end <= crawl.visits.size
      invariant crawl.stop is not none or are_settled(crawl.answers, crawl.visits, end)
      invariant crawl.is_breadth_first(from)

      crawl.click_all(from)
    }

    proof visits_are_counted(crawl)
    done = end
  }

  proof paths_are_shortest(crawl)
  crawl
}

pub fn Crawl.page_at(self, location: Address) -> read Page {
  some(:page(found)) = @answers.get(location) else panic("only pages are visited")
  found
}

// The positions of the visits from home to this one, inclusive.
pub fn Crawl.click_path(self, visit: Size) -> List<Size> {
  claim terminates
  claim result.size > 0 and result[0] == 0 and result[result.size - 1] == visit
  claim every step in 1..result.size {
    result[step] < @visits.size and @visits[result[step]].from == result[step - 1]
  }

  claim result.size == clicks(@visits, visit) + 1

  // For a crawl that `run` made, a visitor can click along this path, and along no shorter one.
  claim if every at in 0..@visits.size { @has_shortest_path(at) } {
    @is_walk(result) and every other: List<Size> {
      if @is_walk(other) and other.last() == visit { result.size <= other.size }
    }
  }

  var path = List<Size>(), next: Size? = visit
  while next is some(position) {
    invariant path.size + (if next is some(at) { clicks(@visits, at) } else { -1 })
      == clicks(@visits, visit)
    invariant if path.is_empty() {
      next == visit
    } else {
      path[0] == visit and @visits[path[path.size - 1]].from == next
    }

    invariant every step in 1..path.size { @visits[path[step - 1]].from == path[step] }
    decreases if next is some(at) { at + 1 } else { 0 }

    path.push(position)
    next = @visits[position].from
  }

  path.reversed()
}

fn Crawl.unasked_links(self, start: Int, end: Int) -> List<Link> {
  claim every at in start..end {
    every reference in references_at(@answers, @visits[at].address) {
      is_settled(@answers, reference.link.address)
        or result.has(Link { address: reference.link.address })
    }
  }

  var links = Set<Link>()
  for visit in start..end {
    invariant every at in start..visit {
      every reference in references_at(@answers, @visits[at].address) {
        is_settled(@answers, reference.link.address)
          or links.has(Link { address: reference.link.address })
      }
    }

    references = @page_at(@visits[visit].address).references
    for at, reference in references {
      invariant every done in references[..at] {
        is_settled(@answers, done.link.address) or links.has(Link { address: done.link.address })
      }

      if redirects.follow(@answers, reference.link) is :unasked(_) {
        links.add(Link { address: reference.link.address })
      }
    }
  }

  links.keys()
}

// Asks about these links, and then about wherever they redirect, until each has an ending.
fn Crawl.settle(edit self, links: [Link], ask: fn([Address]) -> List<Answer?>) {
  claim redirects.keeps(old @answers, @answers)
  claim are_old_or_recorded(old @answers, @answers)
  claim if old @stop is not none { identical(self, old self) }

  claim @stop is not none or every link in links { is_settled(@answers, link.address) }

  // Each round takes every link one redirect further, until a browser would give up.
  for round in 0..redirects.max_redirects + 1 {
    invariant @stop is not none or round == 0 or every link in links {
      @answers.has(redirects.position(@answers, link.address, round - 1))
    }

    invariant redirects.keeps(old @answers, @answers)
    invariant are_old_or_recorded(old @answers, @answers)

    invariant if old @stop is not none { identical(self, old self) }

    if @stop is not none { return }

    var wanted = Set<Address>()
    for at, link in links {
      invariant every done in links[..at] {
        is_settled(@answers, done.address) or wanted.has(landing(@answers, done.address))
      }

      invariant every target in wanted { not @answers.has(target) }

      if redirects.follow(@answers, link) is :unasked(next) { wanted.add(next) }
    }

    if wanted.is_empty() { return }
    spec before = @answers
    @ask_about(wanted.keys(), ask)
    prove every link in links {
      if @stop is none {
        @answers.has(redirects.position(@answers, link.address, round))
      }
    } by {
      redirects.goes_further(before, @answers, link.address, round)
    }
  }
}

fn Crawl.ask_about(edit self, wanted: [Address], ask: fn([Address]) -> List<Answer?>) {
  proved require are_new(@answers, wanted)
  claim redirects.keeps(old @answers, @answers)
  claim are_old_or_recorded(old @answers, @answers)

  claim @stop is not none or every target in wanted { @answers.has(target) }

  var rest = wanted
  while @stop is none and not rest.is_empty() {
    decreases rest.size
    invariant are_new(@answers, rest)
    invariant @stop is not none
      or every target in wanted { @answers.has(target) or rest.has(target) }
    invariant redirects.keeps(old @answers, @answers)
    invariant are_old_or_recorded(old @answers, @answers)

    room = @limits.max_addresses - @asked_count
    if room == 0 {
      @stop = :too_many_addresses
      return
    }

    batch = rest.first_items(min(room, batch_size))
    rest = rest[batch.size..]
    @ask_batch(batch, ask)
  }
}

// This is the only caller of `ask`, so that `asked` has all that it's given.
fn Crawl.ask_batch(edit self, batch: [Address], ask: fn([Address]) -> List<Answer?>) {
  proved require are_new(@answers, batch) and @stop is none
  proved require @asked_count + batch.size <= @limits.max_addresses
  claim redirects.keeps(old @answers, @answers)
  claim every asked, found in @answers {
    (old @answers).has(asked) or (batch.has(asked) and was_recorded(asked, found))
  }

  claim @stop is not none or every target in batch { @answers.has(target) }

  answers = ask(batch)
  if answers.size != batch.size { panic("`ask` returns one item for each address") }

  for position, found in take answers {
    invariant every later in position..batch.size { not @answers.has(batch[later]) }
    invariant @asked_count <= old @asked_count + position
    invariant redirects.keeps(old @answers, @answers)
    invariant every asked, kept in @answers {
      (old @answers).has(asked) or (batch[..position].has(asked) and was_recorded(asked, kept))
    }

    invariant @stop is not none or every target in batch[..position] { @answers.has(target) }

    prove every later in position + 1..batch.size { batch[later] != batch[position] }
    if found is some(given) { @record(batch[position], given) } else { @stop = :interrupted }
  }

  @asked = proof_only(@asked + batch)
}

fn Crawl.record(edit self, asked: Address, take found: Answer) {
  proved require not @answers.has(asked) and @asked_count < @limits.max_addresses

  // The answer is filed under its own address, and no other is touched.
  claim @answers.get(asked) is some(kept) and identical(kept, old found)
  claim every other: Address {
    other == asked or identical(@answers.get(other), (old @answers).get(other))
  }

  claim @asked_count <= old @asked_count + 1

  if found.took_request() { @asked_count += 1 }
  if edit found is :page(new_page) { new_page.share_references(edit @references) }
  @answers[asked] = found
}

fn Crawl.click_all(edit self, from: Size) {
  proved require from < @visits.size and @is_breadth_first(from)
  claim (old @visits).is_prefix_of(@visits), @is_breadth_first(from + 1)

  links = @clicks_to_new_pages(from)
  for at, link in links {
    invariant (old @visits).is_prefix_of(@visits) and @is_breadth_first(from)
    invariant every location in old @reached { @reached.has(location) }
    invariant every done in links[..at] { @has_reached_end_of(done) }

    @click(link, from)
  }
}

fn Crawl.clicks_to_new_pages(self, from: Int) -> List<Link> {
  claim every link in result { is_clicked_on(@answers, @visits[from].address, link) }
  claim every link: Link {
    if is_clicked_on(@answers, @visits[from].address, link) {
      result.has(link) or @has_reached_end_of(link)
    }
  }

  var links = List<Link>()
  references = @page_at(@visits[from].address).references
  for at, reference in references {
    invariant every link in links { is_clicked_on(@answers, @visits[from].address, link) }
    invariant every done in references[..at] {
      if done.use is :clicked { links.has(done.link) or @has_reached_end_of(done.link) }
    }

    if reference.use is :clicked and not @reached.has(reference.link.address) {
      links.push(reference.link)
    }
  }

  links
}

// Visits the page that a link leads to, if it's new. A redirect costs no click.
fn Crawl.click(edit self, link: Link, from: Size?) {
  proved require match from {
    some(parent) => parent < @visits.size and is_clicked_on(@answers, @visits[parent].address, link)
    none => @reached.is_empty() and @visits.is_empty() and link.address == @home
  }

  proved require @is_breadth_first(from else 0)
  claim (old @visits).is_prefix_of(@visits), @is_breadth_first(from else 0)
  claim every location in old @reached { @reached.has(location) }
  claim @has_reached_end_of(link)
  claim if from is none and is_page(@answers, landing(@answers, link.address)) { @visits.size > 0 }

  :arrives(end) = redirects.follow(@answers, link) else return
  if @answers.get(end.address) is not some(:page(_)) or @reached.has(end.address) { return }

  look = Look(end.address, @page_at(end.address), from.map(parent => @visits[parent].address))
  series = if from is some(parent) { @series_of(look, parent) } else { none }
  @reached.add(end.address)
  if series is some(continued) {
    edit size = @series_sizes.get_or_insert(continued, 0)
    if size == @limits.max_series {
      @held_back[end.address] = continued
      return
    }

    size += 1
  }

  @visits.push(Visit { address: end.address, from, look })
  proof a_visit_keeps_the_order(old self, self, from else 0)
}

fn Crawl.series_of(self, look: Look, parent: Size) -> Series? {
  var path = List<read Look>()
  for position in @click_path(parent) { path.push(@visits[position].look) }
  look.series(path)
}
