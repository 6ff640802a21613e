// Walks a site breadth first, so that each page is first reached by a shortest click path. It does
// no I/O itself, and the order in which answers arrive can't change its result.
import ./address { Address, Link }
import ./answer { Answer }
import ./page { Page, SharedReferences }
import ./redirects { Answers }
import ./traps { Look, Series }

pub type Positive = Int where 1 <= it

// `max_series` is how many pages may continue one series. `max_addresses` ends any other trap.
pub data Limits { max_series: Size = 100, max_addresses: Positive = 100_000 }

// A page whose links are checked. `from` is the position of the visit that first linked to it.
pub data Visit { address: Address, from: Size?, look: Look }

// Why some links were never asked about.
pub type Stop = too_many_addresses | interrupted

// `held_back` counts the pages of each series that were fetched but not visited.
pub type Crawl {
  pub readonly home: Address,
  pub readonly limits: Limits,
  pub readonly answers: Answers = Map(),
  pub readonly visits: List<Visit> = [],
  pub readonly asked_count: Size = 0,
  pub readonly stop: Stop? = none,
  pub readonly held_back: Map<Series, Int> = Map(),
  series_sizes: Map<Series, Int> = Map(),
  reached: Set<Address> = Set(),
  references: SharedReferences = SharedReferences(),
}
  // No more addresses are asked for than the limit allows. One that's barred costs no request.
  claim @asked_count == @answers.values().count(found => found is not :barred(_))
  claim @asked_count <= @limits.max_addresses

// Bounds how many new pages are held before they're recorded.
const batch_size = 500

// `ask` returns an answer for each address, in order, or none for those that it was kept from.
pub fn run(home: Address, limits: Limits, ask: fn([Address]) -> List<Answer?>) -> Crawl {
  // No address is asked for twice, in one batch or in two.
  claim before ask_batch(batch, _) { is_first_time(batch) }

  // The crawl has no answer but those that it recorded.
  claim every asked, found in result.answers { was_recorded(asked, found) }
  claim result.home == home and result.limits == limits

  var crawl = Crawl { home, limits }
  crawl.settle([Link { address: home }], ask)
  crawl.click(Link { address: home }, none)

  // Each round takes the pages that are one more click from home.
  var done = 0
  while done < crawl.visits.size {
    invariant crawl.stop is not none or has_all_asked(crawl.answers)
    invariant every asked, found in crawl.answers { was_recorded(asked, found) }

    end = crawl.visits.size
    crawl.settle(crawl.unasked_links(done, end), ask)
    for from in done..end {
      for link in crawl.clicks_to_new_pages(from) { crawl.click(link, from) }
    }

    done = end
  }

  crawl
}

pub fn Crawl.page_at(self, location: Address) -> read Page {
  some(:page(found)) = @answers.get(location) else panic("only pages are visited")
  found
}

// The positions of the visits from home to this one, inclusive.
pub fn Crawl.click_path(self, visit: Size) -> List<Size> {
  var path = List<Size>(), next: Size? = visit
  while next is some(position) {
    path.push(position)
    next = @visits[position].from
  }

  path.reversed()
}

fn Crawl.unasked_links(self, start: Int, end: Int) -> List<Link> {
  var links = Set<Link>()
  for visit in @visits[start..end] {
    for reference in @page_at(visit.address).references {
      if redirects.follow(@answers, reference.link) is :unasked(_) {
        links.add(Link { address: reference.link.address })
      }
    }
  }

  links.keys()
}

// Asks about these links, and then about wherever they redirect, until each has an ending.
fn Crawl.settle(edit self, links: [Link], ask: fn([Address]) -> List<Answer?>) {
  claim redirects.keeps(old @answers, @answers)
  claim every asked, found in @answers { (old @answers).has(asked) or was_recorded(asked, found) }
  claim @stop is not none or has_all_asked(@answers)
  claim if old @stop is not none { identical(self, old self) }
  claim before ask_batch(batch, _) {
    is_first_time(batch) and old @stop is none and are_new(old @answers, batch)
  }

  while @stop is none {
    invariant redirects.keeps(old @answers, @answers)
    invariant every asked, found in @answers {
      (old @answers).has(asked) or was_recorded(asked, found)
    }

    invariant @stop is not none or has_all_asked(@answers)
    invariant if old @stop is not none { identical(self, old self) }

    var wanted = Set<Address>()
    for link in links {
      invariant every target in wanted { not @answers.has(target) }

      if redirects.follow(@answers, link) is :unasked(next) { wanted.add(next) }
    }

    if wanted.is_empty() { return }
    @ask_about(wanted.keys(), ask)
  }
}

fn Crawl.ask_about(edit self, wanted: [Address], ask: fn([Address]) -> List<Answer?>) {
  proved require are_new(@answers, wanted)
  claim redirects.keeps(old @answers, @answers)
  claim every asked, found in @answers { (old @answers).has(asked) or was_recorded(asked, found) }
  claim @stop is not none or has_all_asked(@answers)
  claim before ask_batch(batch, _) { is_first_time(batch) and are_new(old @answers, batch) }

  var rest = wanted
  while @stop is none and not rest.is_empty() {
    invariant are_new(@answers, rest)
    invariant redirects.keeps(old @answers, @answers)
    invariant every asked, found in @answers {
      (old @answers).has(asked) or was_recorded(asked, found)
    }

    invariant @stop is not none or has_all_asked(@answers)

    room = @limits.max_addresses - @asked_count
    if room == 0 {
      @stop = :too_many_addresses
      return
    }

    batch = rest.first_items(min(room, batch_size))
    rest = rest[batch.size..]
    @record_batch(batch, ask_batch(batch, ask))
  }
}

// Claims can't name the calls of a closure, so they all go through here.
fn ask_batch(batch: [Address], ask: fn([Address]) -> List<Answer?>) -> List<Answer?> {
  answers = ask(batch)
  if answers.size != batch.size { panic("`ask` returns one item for each address") }
  answers
}

fn Crawl.record_batch(edit self, batch: [Address], take answers: List<Answer?>) {
  proved require are_new(@answers, batch) and answers.size == batch.size
  proved require @asked_count + batch.size <= @limits.max_addresses
  claim redirects.keeps(old @answers, @answers)
  claim every asked, found in @answers {
    (old @answers).has(asked) or (batch.has(asked) and was_recorded(asked, found))
  }

  claim @stop is not none or every target in batch { @answers.has(target) }

  for position, found in take answers {
    invariant @asked_count <= old @asked_count + position
    invariant redirects.keeps(old @answers, @answers)
    invariant every asked, kept in @answers {
      (old @answers).has(asked) or (batch[..position].has(asked) and was_recorded(asked, kept))
    }

    invariant @stop is not none or every target in batch[..position] { @answers.has(target) }

    prove not batch[..position].has(batch[position])
    if found is some(given) { @record(batch[position], given) } else { @stop = :interrupted }
  }
}

fn Crawl.record(edit self, asked: Address, take found: Answer) {
  proved require not @answers.has(asked) and @asked_count < @limits.max_addresses

  // The answer is filed under its own address, and no other is touched.
  claim @answers.get(asked) is some(kept) and identical(kept, old found)
  claim every other: Address {
    other == asked or identical(@answers.get(other), (old @answers).get(other))
  }

  claim @asked_count <= old @asked_count + 1

  if found is not :barred(_) { @asked_count += 1 }
  if edit found is :page(new_page) { new_page.share_references(edit @references) }
  @answers[asked] = found
}

fn Crawl.clicks_to_new_pages(self, from: Int) -> List<Link> {
  var links = List<Link>()
  for reference in @page_at(@visits[from].address).references {
    if reference.use is :clicked and not @reached.has(reference.link.address) {
      links.push(reference.link)
    }
  }

  links
}

// Visits the page that a link leads to, if it's new. A redirect costs no click.
fn Crawl.click(edit self, link: Link, from: Size?) {
  :arrives(end) = redirects.follow(@answers, link) else return
  if @answers.get(end.address) is not some(:page(_)) or not @reached.add(end.address) { return }

  look = Look(end.address, @page_at(end.address))
  if from is some(parent) and @series_of(look, parent) is some(series) {
    edit size = @series_sizes.get_or_insert(series, 0)
    if size == @limits.max_series { return @held_back.increment(series) }
    size += 1
  }

  @visits.push(Visit { address: end.address, from, look })
}

fn Crawl.series_of(self, look: Look, parent: Size) -> Series? {
  var path = List<read Look>()
  for position in @click_path(parent) { path.push(@visits[position].look) }
  look.series(path)
}

spec fn are_new(answers: Answers, wanted: [Address]) -> Bool {
  wanted.all_distinct(target => target) and every target in wanted { not answers.has(target) }
}

spec fn has_all_asked(answers: Answers) -> Bool {
  every ask_batch(batch, _) returned _ {
    every target in batch { answers.has(target) }
  }
}

spec fn was_recorded(asked: Address, found: Answer) -> Bool {
  any Crawl.record(_, target, given) returned _ { target == asked and identical(given, found) }
}

spec fn is_first_time(batch: [Address]) -> Bool {
  batch.all_distinct(target => target) and every ask_batch(earlier, _) returned _ {
    every target in batch { not earlier.has(target) }
  }
}
