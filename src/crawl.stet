// Walks a site breadth first, so that each page is first reached by a shortest click path. It does
// no I/O itself, and the order in which answers arrive can't change its result.
import ./address { Address, Link }
import ./answer { Answer }
import ./page { Page, SharedReferences }
import ./redirects { Answers }
import ./traps { Look, Series }

pub type Positive = Int where 1 <= it

// `max_series` is how many pages may continue one series. `max_addresses` ends any other trap.
pub data Limits { max_series: Size = 100, max_addresses: Positive = 100_000 }

// A page whose links are checked. `from` is the position of the visit that first linked to it.
pub data Visit { address: Address, from: Size?, look: Look }

// Why some links were never asked about.
pub type Stop = too_many_addresses | interrupted

// `held_back` counts the pages of each series that were fetched but not visited.
pub type Crawl {
  pub readonly home: Address,
  pub readonly limits: Limits,
  pub readonly answers: Answers = Map(),
  pub readonly visits: List<Visit> = [],
  pub readonly asked_count: Size = 0,
  pub readonly stop: Stop? = none,
  pub readonly held_back: Map<Series, Int> = Map(),
  series_sizes: Map<Series, Int> = Map(),
  reached: Set<Address> = Set(),
  references: SharedReferences = SharedReferences(),
}

// Bounds how many new pages are held before they're recorded.
const batch_size = 500

// `ask` returns an answer for each address, in order, or none for those that it was kept from.
pub fn run(home: Address, limits: Limits, ask: fn([Address]) -> List<Answer?>) -> Crawl {
  var crawl = Crawl { home, limits }
  crawl.settle([Link { address: home }], ask)
  crawl.click(Link { address: home }, none)

  // Each round takes the pages that are one more click from home.
  var done = 0
  while done < crawl.visits.size {
    end = crawl.visits.size
    crawl.settle(crawl.unasked_links(done, end), ask)
    for from in done..end {
      for link in crawl.clicks_to_new_pages(from) { crawl.click(link, from) }
    }

    done = end
  }

  crawl
}

pub fn Crawl.page_at(self, location: Address) -> read Page {
  some(:page(found)) = @answers.get(location) else panic("only pages are visited")
  found
}

// The positions of the visits from home to this one, inclusive.
pub fn Crawl.click_path(self, visit: Size) -> List<Size> {
  var path = List<Size>(), next: Size? = visit
  while next is some(position) {
    path.push(position)
    next = @visits[position].from
  }

  path.reversed()
}

fn Crawl.unasked_links(self, start: Int, end: Int) -> List<Link> {
  var links = Set<Link>()
  for visit in @visits[start..end] {
    for reference in @page_at(visit.address).references {
      if redirects.follow(@answers, reference.link) is :unasked(_) {
        links.add(Link { address: reference.link.address })
      }
    }
  }

  links.keys()
}

// Asks about these links, and then about wherever they redirect, until each has an ending.
fn Crawl.settle(edit self, links: [Link], ask: fn([Address]) -> List<Answer?>) {
  while @stop is none {
    var wanted = Set<Address>()
    for link in links {
      if redirects.follow(@answers, link) is :unasked(next) { wanted.add(next) }
    }

    if wanted.is_empty() { return }
    @ask_about(wanted.keys(), ask)
  }
}

fn Crawl.ask_about(edit self, wanted: [Address], ask: fn([Address]) -> List<Answer?>) {
  var rest = wanted
  while @stop is none and not rest.is_empty() {
    room = @limits.max_addresses - @asked_count
    if room == 0 {
      @stop = :too_many_addresses
      return
    }

    batch = rest.first_items(min(room, batch_size))
    rest = rest[batch.size..]
    answers = ask(batch)
    for position, found in take answers {
      if found is some(given) { @record(batch[position], given) } else { @stop = :interrupted }
    }
  }
}

fn Crawl.record(edit self, asked: Address, take found: Answer) {
  if found is not :barred(_) { @asked_count += 1 }
  if edit found is :page(new_page) { new_page.share_references(edit @references) }
  @answers[asked] = found
}

fn Crawl.clicks_to_new_pages(self, from: Int) -> List<Link> {
  var links = List<Link>()
  for reference in @page_at(@visits[from].address).references {
    if reference.use is :clicked and not @reached.has(reference.link.address) {
      links.push(reference.link)
    }
  }

  links
}

// Visits the page that a link leads to, if it's new. A redirect costs no click.
fn Crawl.click(edit self, link: Link, from: Size?) {
  :arrives(end) = redirects.follow(@answers, link) else return
  if @answers.get(end.address) is not some(:page(_)) or not @reached.add(end.address) { return }

  look = Look(end.address, @page_at(end.address))
  if from is some(parent) and @series_of(look, parent) is some(series) {
    edit size = @series_sizes.get_or_insert(series, 0)
    if size == @limits.max_series { return @held_back.increment(series) }
    size += 1
  }

  @visits.push(Visit { address: end.address, from, look })
}

fn Crawl.series_of(self, look: Look, parent: Size) -> Series? {
  var path = List<read Look>()
  for position in @click_path(parent) { path.push(@visits[position].look) }
  look.series(path)
}
