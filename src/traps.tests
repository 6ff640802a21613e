import ./crawl { Crawl, Limits }
import ./sites { at, crawl_with, html, linking, moved }

expect pattern(at("/cal/2027/week-3/?view=day")) == "http://a.test/cal/*/*/?*"
expect pattern(at("/α/b")) == "http://a.test/%CE%B1/b"

// Home links to `first`, and every other page links to what `hrefs` says.
fn crawl_endless(first: Str, hrefs: fn(Address) -> Text) -> Crawl {
  crawl_with(Limits { max_series: 10, max_addresses: 2000 }, target => {
    linking(if target == at("/") { first } else { hrefs(target) }, target.text())
  })
}

fn Crawl.cut_series(self) -> List<Series> { Set.of(@held_back.values()).keys() }

fn number_in(text: Str) -> Int { text.cut_last('/').1?.to_int() else 0 }

test "a calendar is cut off, and its days with it" {
  crawl = crawl_endless("/month/0", target => {
    n = number_in(target.path)
    if target.path.starts_with("/day") { "/day/{n + 1}" } else { "{n - 1} {n + 1} /day/{n * 30}" }
  })

  expect crawl.stop is none
  expect crawl.cut_series() == [:alike("http://a.test/day/*"), :alike("http://a.test/month/*")]
}

test "a series is followed as far as the limit, and its next page is still checked" {
  crawl = crawl_endless("/month/0", target => "{number_in(target.path) + 1}")
  expect crawl.visits.last()?.address == at("/month/10")
  expect crawl.held_back == Map.of_pairs([(at("/month/11"), Series.alike("http://a.test/month/*"))])
  expect crawl.answers.has(at("/month/11")) and not crawl.answers.has(at("/month/12"))
}

test "a calendar that goes by way of other pages is cut off" {
  crawl = crawl_endless("/may/0", target => {
    n = number_in(target.path)
    if target.path.starts_with("/may") { "/june/{n}" } else { "/may/{n + 1}" }
  })

  expect crawl.stop is none and crawl.visits.size == 23
}

test "filters that combine forever are cut off" {
  crawl = crawl_endless("/shop", target => "?{target.query}&red ?{target.query}&large")
  expect crawl.stop is none and crawl.cut_series() == [:alike("http://a.test/shop?*")]
}

test "folders that nest forever are cut off" {
  crawl = crawl_endless("/docs/", _ => "/ guide/ api/index.html faq/")
  expect crawl.stop is none and crawl.cut_series() == [:nested("http://a.test")]
}

test "folders that only share their files, pictures or links elsewhere aren't a series" {
  common = each("<a href=faq>", "<img src=images/logo>", "<a href='//b.testFOLDERmore/'>")
  crawl = crawl_with(Limits { max_series: 0 }, target => {
    if target.host != "a.test" { return :barred(:other_host) }
    next = match target.path[..] {
      "/" => "/one/"
      "/one/" => "/two/"
      else => "/"
    }

    html(common.replace("FOLDER", target.folder()) + "<a href={next}>", target.text())
  })

  expect crawl.held_back.is_empty() and crawl.visits.any(visit => visit.address == at("/two/"))
}

test "many alike pages under a listing are all visited, though they link to each other" {
  products = List.filled_by(500, n => "/product/{n}").join(" ")
  crawl = crawl_endless(products, target => "/ {(number_in(target.path) + 1) % 500}")
  expect crawl.visits.size == 501 and crawl.held_back.is_empty()
}

test "a long chain of pages with names of their own is followed to its end" {
  crawl = crawl_endless("/a", target => if target.path.size < 50 { target.path + "a" } else { "" })
  expect crawl.visits.size == 50 and crawl.held_back.is_empty()
}

test "a chain that never ends is cut off when it's far from home" {
  crawl = crawl_endless("/a", target => target.path + "a")
  expect crawl.visits.size == 1 + far_clicks + 10 and crawl.cut_series() == [:far]
}

test "a trap that isn't recognized ends at the limit on addresses" {
  crawl = crawl_endless("/a", target => "{target.path}a {target.path}b")
  expect crawl.stop == :too_many_addresses and crawl.asked_count == 2000
}

test "folders side by side aren't a series, though they have the same subfolders" {
  crawl = crawl_endless("/shop/a/", target => {
    name = target.path.split('/').get(2) else ""
    if target.path.ends_with("/reviews/") or name.size == 50 { "" } else { "reviews/ ../{name}a/" }
  })

  expect crawl.held_back.is_empty()
}

test "folders that nest forever by way of .. are cut off" {
  crawl = crawl_endless("/docs/", _ => "../guide/install/ ../api/intro/")
  expect crawl.stop is none and crawl.cut_series() == [:nested("http://a.test")]
}

test "folders that nest forever by way of redirects are cut off" {
  added = each("/", "/index.html")
  crawl = crawl_with(Limits { max_series: 10, max_addresses: 2000 }, target => {
    if target.path == "/" or target.path.ends_with(added) {
      linking("guide api", target.text())
    } else {
      moved(target.path + added)
    }
  })

  expect crawl.stop is none and crawl.cut_series() == [:nested("http://a.test")]
}

test "folders that each hold one of their own name aren't a series" {
  projects = List.filled_by(50, n => "/{"a".repeat(n + 1)}/").join(" ")
  crawl = crawl_endless(projects, target => if target.path.count("/") == 2 {
    ".{target.path}"
  } else {
    ""
  })

  expect crawl.visits.size == 101 and crawl.held_back.is_empty()
}

type Steps = Int where 0 <= it <= 3
type Name = red | blue
data RelativeLink { ups: Steps, downs: Steps, names: [Name; 3], is_to_file: Bool }

fn RelativeLink.text(self) -> Text {
  below = @names[..@downs].map(name => "{name.name}/").join("")
  "./" + "../".repeat(@ups) + below + if @is_to_file { "index.html" } else { "" }
}

test "one page that's served at every path never uses up the addresses" (links: [RelativeLink; 3]) {
  hrefs = links.map(link => link.text()).join(" ") + " / /menu/at/some/depth/"
  expect crawl_endless("/docs/", _ => hrefs).stop is none
}

type Folder = Int where 0 <= it < 9

const folders: List<Text> = [
  "/a/", "/b/", "/c/", "/a/b/", "/a/c/", "/b/a/", "/a/b/c/", "/b/a/c/", "/c/b/a/",
]

test "no page is held back on a site that repeats no name, however it's linked" (
  links: [[Folder; 2]; 9],
) {
  crawl = crawl_with(Limits { max_series: 0 }, target => {
    here = folders.find(target.path) else return linking("/a/")
    linking("reviews/ {links[here].map(to => folders[to]).join(" ")}", target.text())
  })

  expect crawl.held_back.is_empty()
}
