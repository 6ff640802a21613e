// A site doesn't pass if its docs host got no request.
import server/scenarios { FakeResponse, Peers, set_peer }
import ../main { host, with_hosts }
import ./fake_hosts { check_listed, check_listed_with_aliases, html_page, links_to, redirect_to }
import ./sample_site { SampleHosts, check_with_docs }

with scenarios
with Peers = SampleHosts {}

const docs_line = "the docs host, docs, which got no request, keeps the site from passing\n"

test "a site doesn't pass if its docs host got no request, unless all of that is excluded" {
  picture = html_page("<img src=//docs.example.com/a.png>")
  (served, options, exit_code, requests, has_line) = each(
    (links_to([]), "", 3, 2, true),
    (links_to([]), "--endless DOCS", 3, 2, true),
    (links_to([]), "--exclude DOCS", 0, 2, false),
    (FakeResponse { status: 404 }, "", 1, 2, true),
    (picture, "", 0, 3, false),
    (picture, "--exclude DOCS/a.png", 3, 2, true),
  )
  (run, asked) = check_listed_with_aliases(
    [("www/", links_to(["/a"])), ("www/a", served), ("docs/a.png", FakeResponse {})],
    options,
  )
  expect run.exit_code == exit_code and asked.size == requests
  expect run.stdout.contains("NOT CHECKED\n\n{docs_line}") == has_line
  expect run.stdout.contains("docs") == has_line and run.stdout.ends_with(" 0 unsure.\n")
}

test "a request to the docs host counts though it fails" {
  with_hosts(() => {
    set_peer("docs", :down)
    expect not check_with_docs("--home /about").stdout.contains("no request")
  })
}

test "a docs host that's the site's own needs no request" {
  (run, _) = check_listed([("www/", links_to([]))], "--docs {host("www")}")
  expect run.exit_code == 0
}

test "an address with a bare % doesn't count as a request to the docs host" {
  (run, asked) = check_listed_with_aliases([("www/", redirect_to("//docs.example.com/5%"))])
  expect run.exit_code == 3 and asked == ["www/"] and run.stdout.contains(docs_line)
  expect run.stdout.starts_with("UNSURE (1)\n\n\"//docs.example.com/5%\"\n")
}
