// The names that the hosts will have once they're live.
import server/scenarios { Peers }
import ../main { refusal, with_hosts }
import ./fake_hosts {
  aliases, check_listed, check_listed_with_aliases, links_to, passwords, redirect_to, site_aliases,
}
import ./sample_site { SampleHosts, check_with_docs }

with scenarios
with Peers = SampleHosts {}

test "a link to an alias is one more spelling of an address on its host" {
  (run, asked) = check_listed_with_aliases([
    (
      "www/",
      links_to([
        "/a",
        "https://www.example.com/a",
        "http://EXAMPLE.com:80/gone",
        "https://docs.example.com/guide#install",
        "https://www.example.com:8443/a",
      ]),
    ),
    ("www/a", links_to(["/gone"])),
    ("docs/guide", links_to([])),
  ])
  expect run.exit_code == 1 and asked == ["docs/guide", "www/", "www/a", "www/gone"]
  expect run.stdout == """
    DEAD LINKS (1)

    http://www/gone
      The server answered 404.
      on http://www/
        the home page
      on http://www/a
        1 click: http://www/ > /a

    MISSING ANCHORS (1)

    http://docs/guide#install
      The page loads, but has no such anchor.
      on http://www/
        the home page

    NOT CHECKED

    1 address at www.example.com:8443, which isn't a permitted host

    Crawled 3 pages and checked 4 addresses: 1 dead link, 1 missing anchor, 0 redirect loops, 0 unsure.

    """
}

test "a redirect to an alias is followed on its host, unless it leads straight back" {
  (run, asked) = check_listed(
    [
      ("www/", links_to(["/old", "/self", "/x", "https://www.example.com/ADMIN/users"])),
      ("www/old", redirect_to("https://www.example.com/new")),
      ("www/new", links_to([])),
      ("www/self", redirect_to("https://www.example.com/self")),
      ("www/x", redirect_to("https://example.com/y")),
      ("www/y", redirect_to("/x")),
    ],
    "{site_aliases} --exclude {each("/admin", "example.com/admin")}",
  )
  expect asked == ["www/", "www/new", "www/old", "www/self", "www/x", "www/y"]
  expect run.exit_code == 1 and run.stdout == """
    REDIRECT LOOPS (1)

    http://www/x
      It redirects in a circle: http://www/x > /y > /x
      on http://www/
        the home page

    UNSURE (1)

    http://www/self
      It redirects to the same address on the live site, which wasn't checked.
      on http://www/
        the home page

    NOT CHECKED

    1 address that you excluded

    Crawled 2 pages and checked 6 addresses: 0 dead links, 0 missing anchors, 1 redirect loop, 1 unsure.

    """
}

test "a host that sends every visitor to the live site doesn't pass" {
  (run, asked) = check_listed([("www/", redirect_to("https://example.com"))], site_aliases)
  expect run.exit_code == 3 and run.stdout.contains("live site") and asked == ["www/"]
}

test "an exclusion holds whichever name it, a link or a redirect uses" {
  (run, asked) = check_listed_with_aliases(
    [
      ("www/", links_to(["/admin/1", "//example.com/admin/2", "/to", "//docs.example.com/admin"])),
      ("www/to", redirect_to("https://www.example.com/admin/3")),
      ("docs/admin", links_to([])),
    ],
    "--exclude {each("example.com", "https://www.example.com")}/admin",
  )
  expect run.exit_code == 0 and run.stdout.contains("3 addresses that you excluded")
  expect asked == ["docs/admin", "www/", "www/to"]
}

test "an endless place may be named by an alias, and is then on just that host" {
  with_hosts(() => {
    (alias, exit_code) = each(("example.com", 0), ("docs.example.com", 3))
    expect check_with_docs("--home /agenda {aliases} --endless {alias}/calendar").exit_code
      == exit_code
  })
}

test "a home page that's excluded by an alias is refused" {
  with_hosts(() => {
    site = "--site staging.example.com:8443 --site-alias www.example.com"
    expect refusal("{site} --home /admin/users --exclude www.example.com/admin")
      .contains("excluded")
  })
}

test "a home page is excluded by its own host and port, though that name is the docs host's alias" {
  with_hosts(() => {
    hosts = "--site example.com:8443 --docs docs.example.com --docs-alias example.com"
    expect refusal("{hosts} --home /admin --exclude example.com:8443/admin")
      .contains("https://example.com:8443/admin")
  })
}

test "an alias that isn't a host, or can't stand for just one, is refused" {
  with_hosts(() => {
    alias = each(
      "https://www.example.com",
      "www.example.com/a",
      "a.test,b.test",
      "*.example.com",
      "münchen.test",
      "",
      "MANUAL.example.com",
      "staging.example.com:443",
      "docs.example.com:80",
    )
    both = "--site staging.example.com --docs manual.example.com"
    message = refusal(
      "{both} --site-alias www.example.com --site-alias '{alias}' --docs-alias docs.example.com:80"
    )
    expect message.contains("\"{alias}\"")
  })
}

test "--docs-alias and --docs-user need a docs host that isn't the site" {
  with_hosts(() => {
    docs = each("", "--docs A.test", "--docs a.test:443")
    option = each("--docs-alias", "--docs-user")
    expect refusal("{passwords} --site a.test {docs} {option} b.test").contains("{option} needs")
  })
}
