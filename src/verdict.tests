import ./sites { at, html, link, moved, site }

fn judged(written: Str) -> Verdict {
  answers = site([
    ("/page", html("<p id=here>")),
    ("/cut", :page(page.Page { is_whole: false })),
    ("/book.pdf", :file),
    ("/gone", :gone(410)),
    ("/busy", :unsure(:busy(503))),
    ("/admin", :barred(:excluded)),
    ("/to-page", moved("/page")),
    ("/to-gone", moved("/gone")),
    ("/to-busy", moved("/busy")),
    ("/to-admin", moved("/admin")),
    ("/to-loop", moved("/y")),
    ("/x", moved("/y")),
    ("/y", moved("/x")),
  ])
  of_link(answers, link(written))
}

expect judged(each("/page", "/to-page#here", "/page#/inbox", "/page#!", "/book.pdf#page=2"))
  == :works

expect judged(each("/gone", "/gone#x", "/to-gone")) == :failed(:dead(at("/gone"), 410))
expect judged(each("/busy#x", "/to-busy")) == :failed(:unsure(at("/busy"), :busy(503)))
expect judged(each("/cut", "/cut#x")) == :failed(:maybe_cut_short(at("/cut")))
expect judged(each("/admin", "/to-admin")) == :barred(at("/admin"), :excluded)
expect judged(each("/x", "/y#a", "/to-loop")) == :failed(:redirect_loop([at("/x"), at("/y")]))
expect judged("/new") == :unasked(at("/new"))

expect judged(each("/page#é", "/page#%c3%a9", "/to-page#%C3%A9"))
  == :failed(:missing_anchor(at("/page"), "é"))

test "a loop is one failure, in its own order, wherever a link enters it" {
  answers =
    site([("/a", moved("/c")), ("/c", moved("/b")), ("/b", moved("/d")), ("/d", moved("/a"))])
  expect of_link(answers, link(each("/a", "/b", "/c", "/d")))
    == :failed(:redirect_loop([at("/a"), at("/c"), at("/b"), at("/d")]))
}

test "a redirect that ends in # drops the link's fragment" {
  answers = site([("/old", moved("/new#")), ("/new", html("<p>"))])
  expect of_link(answers, link("/old#part")) == :works
}

test "a circle that sets a cookie is one failure, wherever a link enters it" {
  answers =
    site([("/in", moved("/b")), ("/a", moved("/b")), ("/b", moved("/a", sets_cookie: true))])
  expect of_link(answers, link(each("/in", "/a", "/b#x")))
    == :failed(:cookie_circle([at("/a"), at("/b")]))
}

test "cookies don't excuse a chain that hasn't come round when a browser gives up" {
  size = each(21, 22)
  answers = Map.of_pairs(List.filled_by(size, n => (at("/{n}"), moved("/{(n + 1) % size}", true))))
  found = of_link(answers, link("/0"))
  expect if size == 21 {
    found is :failed(:cookie_circle(_))
  } else {
    found == :failed(:too_many_redirects(at("/0")))
  }
}
