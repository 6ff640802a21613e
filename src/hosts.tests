import ./sites { link }

fn host(written: Str) -> Host { Host.parse(written) else panic("it's a host") }

// The two hosts differ only in their port.
fn staging(scheme: Scheme = :https) -> HostNames {
  var names = HostNames(host("a.test"), host("a.test:8001"), scheme)
  names.add(Alias { name: host("www.live"), host: host("a.test") })
  names.add(Alias { name: host("www.live:81"), host: host("a.test:8001") })
  names
}

test "a link to an alias stands for the same path, query and fragment on its host" {
  (origin, meant) = each(
    ("https://www.live", "a.test"),
    ("http://ann:secret@WWW.live.:80", "a.test"),
    ("http://www.live:81", "a.test:8001"),
    ("https://www.live:81", "a.test:8001"),
  )
  scheme = each(Scheme.all)
  rest = each("", "/a/b?c=d#e", "//f#")
  expect staging(scheme).meant_by(link(origin + rest)) == link("{scheme.name}://{meant}{rest}")
}

test "a link that names no alias is left as it is" {
  other = link(
    each(
      "http://a.test/",
      "https://www.live:8443/",
      "http://www.live:443/",
      "https://live/",
      "https://a.www.live/",
      "https://www.live@b.test/",
    )
  )
  expect staging().meant_by(other) == other
}

test "two hosts overlap just if an address is on both" {
  ports: [Str] = ["", ":80", ":443", ":81"]
  first = host("a.test{ports[each(0..4)]}")
  second = host("{each("a", "b")}.test{ports[each(0..4)]}")
  targets = Scheme.all.flat_map(scheme => ports.map(port => link("{scheme.name}://a.test{port}")))
  expect first.overlaps(second)
    == targets.any(target => first.serves(target.address) and second.serves(target.address))
}

test "an alias can't match a permitted host, or stand for both" {
  var names = staging()
  docs = host("a.test:8001")
  expect names.add(Alias {
    name: host(each("A.test", "a.test:443", "a.test:8001")),
    host: docs,
  }) fails :is_permitted

  expect names.add(Alias {
    name: host(each("www.live", "www.live:80")),
    host: docs,
  }) fails :stands_for_both
}

test "an alias may be repeated, or be a permitted host's name at another port" {
  var names = staging()
  name = each("www.live", "www.live:443", "a.test:8002")
  names.add(Alias { name: host(name), host: host("a.test") })
  expect names.meant_by(link("https://{name}/b")) == link("https://a.test/b")
}

test "a place that names an alias is on just that host" {
  expect staging().named_by(host(each("www.live", "www.live:443"))) == [host("a.test")]
  expect staging().named_by(host("www.live:81")) == [host("a.test:8001")]
  expect staging().named_by(host("www.live:82")) == []
}

test "an alias wins over a permitted host's name at another port" {
  var names = HostNames(host("a.test:8000"), host("docs.test"))
  names.add(Alias { name: host("a.test"), host: host("docs.test") })
  expect names.named_by(host("a.test")) == [host("docs.test")]
  expect names.named_by(host("a.test:8000")) == [host("a.test:8000")]
}

test "a place may leave out an alias's port, as it may a host's" {
  var names = HostNames(host("a.test:8000"), host("docs.test"))
  names.add(Alias { name: host("a.test:9000"), host: host("docs.test") })
  expect names.named_by(host("a.test")) == names.permitted()
}
