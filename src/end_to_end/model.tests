// Random sites on two hosts, and a plain model of what the whole command should say about one. The
// model uses none of the program's code.
import codec
import random
import server/scenarios { FakeResponse, peer_address }

// Each place is a host and a path. The first is the home page, and the last two are out of bounds.
const places: List<(Text, Text)> = [
  ("www", "/"),
  ("www", "/a"),
  ("www", "/n/1"),
  ("www", "/n/2"),
  ("www", "/n/3"),
  ("www", "/n/4"),
  ("docs", "/"),
  ("docs", "/a"),
  ("docs", "/n/1"),
  ("docs", "/n/2"),
  ("docs", "/n/3"),
  ("docs", "/admin/a"),
  ("other", "/a"),
]

const open_count = places.size - 2

type Spelling =
  | plain
  | no_scheme
  | relative
  | upper_case
  | with_user
  | dotted
  | escaped
  | empty_query
  | by_alias
  | by_plain_alias

// `shows_page` says whether a visitor gets to see a page that the tag names, and to use its links.
table Tag | start: Str           | shows_page: Bool {
  anchor  | "a href"             | true
  area    | "area href"          | true
  frame   | "frame src"          | true
  object  | "object data"        | true
  plugin  | "embed src"          | true
  picture | "img src"            | false
  video   | "video src"          | false
  next    | "link rel=next href" | false
}

data Href { to: Int, spelling: Spelling, has_fragment: Bool, tag: Tag }

type Served =
  | document(List<Href>, has_anchor: Bool)
  | redirect(Href, sets_cookie: Bool)
  | file
  | status(Int)
  | come_back(status: Int)

pub type Site {
  served: List<Served>,
  max_series: Int,
  pub readonly max_addresses: Int,
  endless: List<Endless>,
  exclusion: Text,
  signed_in: List<Text>,
  dead: List<Int>,
  is_docs_excluded: Bool,
}

// A place for --endless. It's on both hosts if `host` is empty.
data Endless { host: Text, path: Text, is_by_alias: Bool }

// Only www and docs are given as aliases, so a link to the third is to another host by any name.
fn alias_of(host: Str) -> Text { "{host}.live.test" }

pub fn Site.new(seed: u64) -> Site {
  var rng = random.new(seed)
  served = List.filled_by(open_count, place => match if place == 0 { 0 } else { rng.below(14) } {
    0..=7 =>
      Served.document(List.filled_by(rng.between(2, 4), _ => draw_href(edit rng)), rng.chance(0.5))
    8..=9 => :redirect(draw_href(edit rng), rng.chance(0.4))
    10 => :file
    11 => :status(404)
    12 => :status(410)
    else => :status(503)
  })

  Site {
    max_series: rng.below(3),
    max_addresses: rng.between(1, 2 * open_count),
    endless: List.filled_by(rng.below(3), _ => draw_endless(edit rng)),
    exclusion: if rng.chance(0.5) { "/admin" } else { "{alias_of("docs")}/admin" },
    signed_in: ["www", "docs"].filter(_ => rng.chance(0.5)).map(host => "{host}"),
    dead: List.filled_by(rng.below(4), _ => draw_refusal(edit rng)),
    served: served.map(given => match given {
      :status(_) if rng.chance(0.5) => Served.status(draw_refusal(edit rng))
      :status(_) if rng.chance(0.5) => :come_back(draw_refusal(edit rng))
      else => given
    }),
    is_docs_excluded: rng.chance(0.1),
  }
}

pub fn Site.without_dead(self) -> Site { Site { ..self, dead: [] } }

// The same site with nothing broken and a low limit on series, so that skipped pages decide whether
// it passes.
pub fn Site.mended(self) -> Site {
  served = @served.map(given => match given {
    :document(hrefs, _) => Served.document(hrefs, true)
    :redirect(href, _) if @served.get(href.to) is some(:document(_, _)) => given
    else => :file
  })

  Site { ..self, served, max_series: 0, max_addresses: 2 * open_count }
}

fn draw_refusal(edit rng: random.Rng) -> Int {
  statuses = [400, 401, 403, 404]
  statuses[rng.below(statuses.size)]
}

fn draw_endless(edit rng: random.Rng) -> Endless {
  hosts: [Str] = ["", "www", "docs"]
  paths: [Str] = ["/", "/a", "/n", "/n/1", "/n/2", "/n/3"]
  Endless {
    host: hosts[rng.below(hosts.size)],
    path: paths[rng.below(paths.size)],
    is_by_alias: rng.chance(0.5),
  }
}

pub const passwords = "LINKCHECK_SITE_PASSWORD=www-secret LINKCHECK_DOCS_PASSWORD=docs-secret"

// The Authorization header that each request to this host has.
pub fn Site.login_at(self, host: Str) -> Text? {
  if @signed_in.has(host) { "Basic {codec.base64("{host}:{host}-secret")}" } else { none }
}

pub fn Site.options(self) -> Text {
  named = @endless.map(place => {
    origin = if place.host.is_empty() {
      ""
    } else if place.is_by_alias {
      alias_of(place.host)
    } else {
      peer_address(place.host)
    }

    " --endless {origin}{place.path}"
  })

  users = @signed_in.map(host => " --{if host == "www" { "site" } else { "docs" }}-user {host}")
  "--site-alias {alias_of("www")} --docs-alias {alias_of("docs")} --exclude {@exclusion}"
    + " --max-series {@max_series} --max-addresses {@max_addresses}"
    + (if @is_docs_excluded { " --exclude {alias_of("docs")}" } else { "" })
    + named.join("")
    + users.join("")
    + @dead.map(status => " --dead {status}").join("")
}

fn draw_href(edit rng: random.Rng) -> Href {
  Href {
    to: rng.below(places.size),
    spelling: Spelling.all[rng.below(Spelling.all.size)],
    has_fragment: rng.chance(0.3),
    tag: if rng.chance(0.6) { :anchor } else { Tag.all[rng.below(Tag.all.size)] },
  }
}

// ## Serving it

// Returns none for a place that must never be asked for.
pub fn Site.open_place(self, host: Str, path: Str) -> Int? {
  place = try places.find_where(it => it.0 == host and it.1 == path)
  if @is_open(place) { place } else { none }
}

fn Site.is_open(self, place: Int) -> Bool {
  place < open_count and not (@is_docs_excluded and places[place].0 == "docs")
}

pub fn Site.response(self, place: Int) -> FakeResponse {
  match @served[place] {
    :document(hrefs, has_anchor) => {
      tags = hrefs.map(href => "<{href.tag.start}='{href.spelled(place)}'>")
      body = tags.join("") + if has_anchor { "<p id=spot>" } else { "" }
      FakeResponse { headers: [("content-type", "text/html")], body }
    }
    :redirect(href, sets_cookie) => {
      var headers: List<(Text, Text)> = [("location", href.spelled(place))]
      if sets_cookie { headers.push(("set-cookie", "id=1")) }
      FakeResponse { status: 301, headers }
    }
    :file => FakeResponse {}
    :status(status) => FakeResponse { status }
    :come_back(status) => FakeResponse { status, headers: [("retry-after", "1")] }
  }
}

fn Href.spelled(self, from: Int) -> Text {
  (host, path) = places[@to]
  origin = peer_address(host)
  location = match @spelling {
    :relative if host == places[from].0 => "..{path}"
    :plain | :relative => origin + path
    :no_scheme => origin.trim_prefix("http:") + path
    :upper_case => origin.upper_ascii() + path
    :with_user => origin.replace("//", "//ann@") + path
    :dotted => "{origin}/x/./..{path}"
    :escaped => "{origin}/%2e" + path.replace("a", "%61").replace("n", "%6e")
    :empty_query => "{origin}{path}?"
    :by_alias => "https://{alias_of(host)}{path}"
    :by_plain_alias => "http://{alias_of(host).upper_ascii()}:80{path}"
  }

  location
    + if not @has_fragment { "" } else if @spelling == :escaped { "#%73pot" } else { "#spot" }
}

// ## What's expected of it

// `failures` has a line for each failure and each page that links to it.
pub data Expected {
  needed: Set<Int> = Set(),
  failures: Set<Text> = Set(),
  visited: Int = 0,
  held_back: Int = 0,
  held_back_at_endless: Int = 0,
  leads_out_of_bounds: Bool = false,
  misses_docs: Bool = false,
}

fn address_of(place: Int) -> Text { peer_address(places[place].0) + places[place].1 }

fn Site.next(self, place: Int) -> Href? {
  some(:redirect(href, _)) = @served.get(place) else return none
  is_another_name = href.spelling is :escaped | :empty_query | :by_alias | :by_plain_alias
  if href.to == place and is_another_name { none } else { href }
}

// The places that a link goes through, which repeat if it loops, and whether it then has a
// fragment.
fn Site.way(self, start: Href, asked: Set<Int>) -> (List<Int>, Bool) {
  var way: List<Int> = [start.to], has_fragment = start.has_fragment, place = start.to
  while way.size < 2 * places.size and asked.has(place) {
    href = @next(place) else break
    place = href.to
    way.push(place)
    has_fragment = has_fragment or href.has_fragment
  }

  (way, has_fragment)
}

fn Site.failure(self, way: [Int], has_fragment: Bool) -> Text? {
  end = way[way.size - 1]
  match @served[end] {
    :document(_, false) if has_fragment => "MISSING {address_of(end)}#spot"
    :document(_, _) | :file => none
    :status(status) if status is 404 | 410 or @dead.has(status) => "DEAD {address_of(end)}"
    :come_back(404 | 410) => "DEAD {address_of(end)}"
    :redirect(_, _) if @next(end) is not none => {
      circle = way[places.size..]
      section = if circle.any(place => @served[place] is :redirect(_, true)) {
        "UNSURE"
      } else {
        "REDIRECT"
      }

      "{section} {circle.map(place => address_of(place)).sorted()[0]}"
    }
    :status(_) | :come_back(_) | :redirect(_, _) => "UNSURE {address_of(end)}"
  }
}

// `asked` has the places that the command asked for, since any may be left once it's at its limit.
pub fn Site.expected(self, asked: Set<Int>) -> Expected {
  var expected = Expected { needed: Set.of([0]) }, paths: List<List<Int>> = [[0]]
  var seen = Set.of([0]), series_sizes = Map<Text, Int>()
  while expected.visited < paths.size {
    path = paths[expected.visited]
    expected.visited += 1
    :document(hrefs, _) = @served[path[path.size - 1]] else panic("a path ends at a page")
    for href in hrefs {
      (way, has_fragment) = @way(href, asked)
      expected.needed.extend(way.filter(place => @is_open(place)))
      end = way[way.size - 1]
      if not @is_open(end) { expected.leads_out_of_bounds = true }
      if not asked.has(end) { continue }

      if @failure(way, has_fragment) is some(failure) {
        expected.failures.add("{failure} {path_text(path)}")
      }

      if not href.tag.shows_page or @served[end] is not :document(_, _) or not seen.add(end) {
        continue
      }

      if path.any(earlier => are_alike(earlier, end)) {
        series_sizes.increment(places[end].0)
        if (series_sizes.get(places[end].0) else 0) > @max_series {
          expected.held_back += 1
          if @is_endless(end) { expected.held_back_at_endless += 1 }
          continue
        }
      }

      paths.push(path + [end])
    }
  }

  expected.misses_docs = not @is_docs_excluded and not asked.any(place => places[place].0 == "docs")
  expected
}

// No name in `places` begins with another, so a prefix is a whole folder.
fn Site.is_endless(self, place: Int) -> Bool {
  (host, path) = places[place]
  @endless.any(
    named => (named.host.is_empty() or named.host == host) and path.starts_with(named.path)
  )
}

fn are_alike(a: Int, b: Int) -> Bool {
  places[a].0 == places[b].0 and places[a].1.starts_with("/n/") and places[b].1.starts_with("/n/")
}

fn path_text(path: [Int]) -> Text {
  if path.size == 1 { return "on {address_of(0)} the home page" }

  var text = "on {address_of(path[path.size - 1])} {(path.size - 1).with_noun("click", "clicks")}: {address_of(0)}"
  for step in 1..path.size {
    (host, local) = places[path[step]]
    text.add(" > {if host == places[path[step - 1]].0 { local } else { address_of(path[step]) }}")
  }

  text
}

// Reads a report's failures, in the form that `Expected` has. No destination may be there twice.
pub fn failures_in(report: Str) -> List<Text> {
  var failures = List<Text>(), headings = Set<Str>(), section: Str = "", heading: Str = ""
  lines = report.lines()
  for at, line in lines {
    if line.starts_with("http") {
      heading = line
      expect headings.add(line)
    } else if line.starts_with("  on ") {
      failures.push("{section} {heading} {line.trim()} {lines[at + 1].trim()}")
    } else if line.ends_with(")") {
      section = line.cut(' ').0
    }
  }

  failures
}

// Adds up the pages whose links a report says it didn't follow, on the lines that have these words.
pub fn held_back_in(report: Str, words: Str) -> Int {
  report.lines()
    .filter(line => line.contains(words))
    .filter_map(line => line.strip_prefix("the links on ")?.cut(' ').0.to_int())
    .sum()
}
