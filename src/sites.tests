// Helpers that describe a site by the answers that it gives.
import ./address { Address, Link }
import ./answer { Answer, Redirect }
import ./crawl { Crawl, Limits }
import ./hosts { Host, HostNames }
import ./page

pub const no_aliases = HostNames(Host { name: "a.test" })

// `written` is a whole address, or is relative to http://a.test/.
pub fn link(written: Str) -> Link {
  home = address.parse("http://a.test/") else panic("it's an address")
  :web(found) = home.resolve(written) else panic("the test's link is malformed")
  found
}

pub fn at(written: Str) -> Address { link(written).address }

pub fn moved(to: Str, sets_cookie: Bool = false) -> Answer {
  :moved(Redirect { to: link(to), written: to, sets_cookie })
}

pub fn html(source: Str, location: Str = "/") -> Answer {
  :page(page.read(at(location), source, true, :html, no_aliases))
}

// A page with a link for each of the words.
pub fn linking(hrefs: Str, location: Str = "/") -> Answer {
  html(hrefs.words().map(href => `<a href="` + href + `">`).join(""), location)
}

pub fn site(answers: [(Str, Answer)]) -> Map<Address, Answer> {
  Map.of(answers, ((path, found)) => (at(path), found))
}

// Crawls from /, and expects that no address is asked for twice.
pub fn crawl_with(limits: Limits, serve: fn(Address) -> Answer?) -> Crawl {
  var asked = Set<Address>()
  crawl.run(at("/"), limits, batch => {
    for target in batch { expect asked.add(target) }
    batch.map(target => serve(target))
  })
}

// An address that isn't listed is a 404.
pub fn crawl_of(answers: [(Str, Answer)], limits: Limits = Limits {}) -> Crawl {
  known = site(answers)
  crawl_with(limits, target => known.get(target) else :gone(404))
}
