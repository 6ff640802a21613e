import ./sites { at, crawl_of, crawl_with, html, linking, moved }

fn Crawl.paths(self) -> List<Text> {
  List.filled_by(
    @visits.size,
    visit => @click_path(visit).map(step => @visits[step].address.path).join(" "),
  )
}

test "each page gets its shortest click path, and a redirect costs no click" {
  crawl = crawl_of([
    ("/", linking("/a /old /a#x /%61")),
    ("/a", linking("/ /b /c")),
    ("/b", linking("/d")),
    ("/old", moved("/older")),
    ("/older", moved("/c")),
    ("/c", linking("/d")),
    ("/d", linking("/gone")),
  ])
  expect crawl.paths() == ["/", "/ /a", "/ /c", "/ /a /b", "/ /c /d"]
  expect crawl.answers.get(at("/gone")) == :gone(404)
  expect crawl.stop is none
}

test "an address that a page loads is checked, but is only visited once it's clicked" {
  crawl = crawl_of([
    ("/", html("<link rel=next href=/b><img src=/c><a href=/a>")),
    ("/a", linking("/b")),
    ("/b", linking("")),
    ("/c", linking("/unseen")),
  ])
  expect crawl.paths() == ["/", "/ /a", "/ /a /b"]
  expect crawl.answers.has(at("/c")) and not crawl.answers.has(at("/unseen"))
}

expect crawl_of([("/", moved("/en/")), ("/en/", linking("/"))]).paths() == ["/en/"]
expect crawl_of([]).paths() == []

test "redirects that never end are given up on" {
  crawl = crawl_with(Limits {}, target => moved(target.path + "x"))
  expect crawl.asked_count == 21 and crawl.stop is none
}

test "the crawl stops at the limit on addresses, which doesn't count barred ones" {
  answers: [(Str, Answer)] = [("/", linking("/barred /a /b")), ("/barred", :barred(:excluded))]
  expect crawl_of(answers, Limits { max_addresses: 3 }).stop is none

  crawl = crawl_of(answers, Limits { max_addresses: 2 })
  expect crawl.stop == :too_many_addresses and crawl.asked_count == 2
}

test "a page may have more links than a batch" {
  hrefs = List.filled_by(2 * batch_size + 1, n => "/{n}").join(" ")
  expect crawl_of([("/", linking(hrefs))]).asked_count == 2 * batch_size + 2
}

test "an interrupted crawl keeps what it has" {
  crawl =
    crawl_with(Limits {}, target => if target.path == "/b" { none } else { linking("/b /a /c") })
  expect crawl.stop == :interrupted and crawl.paths() == ["/", "/ /a", "/ /c"]
}
