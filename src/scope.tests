import ./sites { at }

const permitted = HostNames(Host { name: "www.test" }, Host { name: "docs.test", port: 8000 })

fn barrier(written: Str, excluding: [Str] = []) -> Barrier? {
  scope = Scope {
    hosts: permitted,
    exclusions: excluding.map(text => Place.parse(text, permitted)),
  }

  scope.barrier(at(written))
}

test "only the permitted hosts are open, by either scheme" {
  expect barrier(each("http://www.test/a", "https://WWW.test.:443", "http://docs.test:8000"))
    is none

  other = each(
    "http://www.test:8000/",
    "http://docs.test/",
    "http://www.test.evil.test/",
    "http://a.www.test/",
    "http://www.test@evil.test/",
    `http://evil.test\@www.test/`,
  )
  expect barrier(other) == :other_host
}

test "a docs host that matches the site is still open where the site isn't" {
  hosts = HostNames(Host { name: "a.test", port: 443 }, Host { name: "a.test" })
  expect Scope { hosts, exclusions: [] }.barrier(at("http://a.test/")) is none
}

test "an excluded path is closed under every spelling" {
  exclusion = each(
    "/admin/users",
    "/Admin/users/",
    " /admin/users ",
    "www.test/admin/users",
    "https://www.test:443/admin/%75sers",
  )
  path = each(
    "/admin/users",
    "/admin/users/",
    "/admin/users/7/delete?now",
    "/ADMIN/Users",
    "/%61dmin/users",
    "/%2561dmin/users",
    "//admin///users",
    "/admin%2Fusers",
    "/admin%5Cusers",
    "/admin%2F.%2Fusers",
    "/public/../admin/users",
    "/public/%2e%2e/admin/users",
    "/public/..%2Fadmin/users",
    "/public/..;/admin/users",
    "/public;x%2F..%2Fadmin/users",
    "/admin;session=1/users;x",
    "/admin;a%2Fb/users",
  )
  expect barrier("http://www.test{path}", [exclusion]) == :excluded
}

test "an exclusion closes nothing outside its path and its host" {
  path = each("/", "/admin", "/admin/users2", "/help/admin/users", "/?next=/admin/users")
  expect barrier("http://www.test{path}", ["/admin/users"]) is none
  expect barrier("http://docs.test:8000/admin", ["www.test/admin"]) is none
}

test "an exclusion at one port leaves the host's other port open" {
  both = HostNames(Host { name: "a.test", port: 8000 }, Host { name: "a.test", port: 8001 })
  scope = Scope { hosts: both, exclusions: [Place.parse("a.test:8000", both)] }
  port = each(8000, 8001)
  target = at("http://a.test:{port}/")
  expect scope.barrier(target) == if port == 8000 { some(Barrier.excluded) } else { none }
}

test "a whole host can be excluded" {
  exclusion = each("docs.test", "DOCS.test.:8000", "http://docs.test:8000/")
  expect barrier("http://docs.test:8000/a", [exclusion]) == :excluded
  expect barrier("http://www.test/a", [exclusion]) is none
}

expect barrier("http://www.test/CAF%C3%89/menu", ["/café"]) == :excluded
expect barrier("http://docs.test:8000/admin", ["/blog", "/admin"]) == :excluded

test "an exclusion that wouldn't do what it seems to is refused" {
  expect Place.parse(
    each("/admin/*", "/a?b=1", "/a#b", "/a/../b", "/a:/b"),
    permitted,
  ) fails :not_plain
  expect Place.parse(
    each(
      "",
      "admin",
      "doc.test/a",
      "docs.test:81",
      "//www.test/a",
      "*.test",
      "www.test?a",
      "www.test,docs.test",
    ),
    permitted,
  ) fails :unknown_host
}

// Returns none if the exclusion is refused.
fn closes(exclusion: Str, path: Str) -> Bool? {
  _ = Place.parse(exclusion, permitted) catch _ { return none }
  barrier("http://www.test{path}", [exclusion]) == :excluded
}

test "no sign of a list or a pattern is quietly read as part of a name" {
  sign = Char(u8(each(1..128)))
  is_usual_in_names =
    `-._~%/@:+=&!'()`.has(u8(Int(sign))) or sign is 'a'..='z' | 'A'..='Z' | '0'..='9'
  expect closes("/a{sign}b", "/a{sign}b") == if is_usual_in_names { some(true) } else { none }
}

test "a name with any sign at all can be excluded by escaping it" {
  name = "/a%{u8(each(1..128)).hex(2)}b"
  expect closes(name, name) == true
}

type Disguise = plain | upper_case | escaped | escaped_twice

test "no mix of escapes and letter case gets past an exclusion" (
  disguises: [Disguise; 7],
  tail: Text,
) {
  var path = "/"
  for position, byte in "ad/min/".bytes {
    path.add(match disguises[position] {
      :plain => "{Char(byte)}"
      :upper_case => "{Char(byte)}".upper_ascii()
      :escaped => "%{byte.hex(2)}"
      :escaped_twice => "%25{byte.hex(2)}"
    })
  }

  expect barrier("http://www.test{path}x{tail.percent_encode()}", ["/ad/min"]) == :excluded
}

fn holds(place: Str, written: Str) -> Bool {
  Place.parse(place, permitted).surely_holds(at(written))
}

test "a place holds what's at or below it, however that's spelled" {
  place =
    each("/events", "/Events/", "www.test/events", "https://www.test/%65vents", "www.test", "/")
  path = each("/events", "/events?month=1", "/EVENTS/1", "/%2565vents/1", "/events;id=1/2")
  expect holds(place, "http://www.test{path}")
}

test "a place holds nothing outside its path and its host" {
  expect not holds("/events", "http://www.test{each("/", "/events2", "/events.php", "/a/events")}")
  expect not holds(each("www.test", "www.test/events"), "http://docs.test:8000/events")
}

test "a path that hides a .. is only sure to be on its host" {
  path = each("/wiki/..%2F1", "/events/..%2Fwiki", "/events/..;/wiki", "/events;x%2F..%2Fwiki")
  expect not holds("/events", "http://www.test{path}")
  expect holds("www.test", "http://www.test{path}")
  expect not holds("docs.test", "http://www.test{path}")
}

test "an exclusion with no port, or a usual one, closes each host of that name" {
  both = HostNames(Host { name: "a.test" }, Host { name: "a.test", port: 8001 })
  exclusion = Place.parse(each("a.test", "a.test:80", "a.test:443"), both)
  written = each("http://a.test/", "https://a.test/", "http://a.test:8001/")
  target = at(written)
  expect Scope { hosts: both, exclusions: [exclusion] }.barrier(target) == :excluded
}

test "the docs host needs a request, unless it matches the site or all of it is excluded" {
  (docs, exclusion, is_required) = each(
    ("docs.test", "/admin", true),
    ("docs.test", "docs.test/guide", true),
    ("docs.test", "https://DOCS.test/", false),
    ("www.test:8000", "/admin", true),
    ("www.test:443", "/admin", false),
  )
  host = Host.parse(docs) else panic("it's a host")
  both = HostNames(Host { name: "www.test" }, host)
  expect Scope { hosts: both, exclusions: [Place.parse(exclusion, both)] }.required_docs()
    == if is_required { some(host) } else { none }
}
