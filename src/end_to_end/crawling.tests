// The main job: what's crawled, what's asked for, and the report that comes of it.
import server/scenarios { CommandResult, FakeResponse, Peers, set_peer, start_command, wait }
import ../main { host, with_hosts }
import ./fake_hosts { check_listed, html_page, links_to, redirect_to }
import ./sample_site { SampleHosts, check_with_docs, check_without_docs }

with scenarios
with Peers = SampleHosts {}

const whole_report = """
  DEAD LINKS (1)

  http://www/gone
    The server answered 404.
    on http://www/
      the home page
    on http://docs/guide
      2 clicks: http://www/ > /about > http://docs/guide

  MISSING ANCHORS (1)

  http://docs/guide#nowhere
    The page loads, but has no such anchor.
    on http://docs/guide
      2 clicks: http://www/ > /about > http://docs/guide

  REDIRECT LOOPS (1)

  http://docs/loop
    It redirects in a circle: http://docs/loop > /loop
    on http://docs/guide
      2 clicks: http://www/ > /about > http://docs/guide

  NOT CHECKED

  4 addresses that you excluded
  2 addresses at other, which isn't a permitted host

  Crawled 4 pages and checked 10 addresses: 1 dead link, 1 missing anchor, 1 redirect loop, 0 unsure.

  """

test "both hosts are crawled, and each address is asked for once unless it's busy" {
  with_hosts(() => {
    expect check_with_docs("--jobs {each(1, 8)}")
      == CommandResult { exit_code: 1, stdout: whole_report }
    expect Peers.asked.all((path, count) => count == if path == "www/waking" { 2 } else { 1 })
  })
}

test "as many requests are made at once as --jobs allows, and no more" {
  with_hosts(() => {
    (option, jobs) = each(("--jobs 1", 1), ("--jobs 3", 3), ("", 8), ("--jobs 50", 20))
    expect check_without_docs("--home /gallery {option}").exit_code == 0

    starts = Peers.slow_starts
    at_once = starts.map(start => starts.count(other => other <= start < other + 5s))
    expect starts.size == 20 and at_once.max() == jobs
  })
}

test "an excluded host gets no request" {
  with_hosts(() => {
    expect check_with_docs("--exclude {host("docs")}").stdout
      .contains("5 addresses that you excluded")
    expect not Peers.asked.any((path, _) => path.starts_with("docs"))
  })
}

test "a home page that gives nothing to crawl is an error" {
  with_hosts(() => {
    (home, message) = each(
      ("/to-other", "http://other/x, which isn't on a permitted host"),
      ("/admin", "http://www/admin, which is excluded"),
      ("/waking", "http://www/waking, which isn't HTML"),
    )
    expect check_with_docs("--home {home}")
      == CommandResult { exit_code: 2, stderr: "linkcheck: the home page is {message}\n" }
  })
}

test "a page in an <object> or an <embed> is crawled, and one that a <link> names isn't" {
  body = """
    <object data="/o.html"></object><embed src="/e.html"><embed src="/a.pdf">
    <link rel="next" href="/n.html">
    """
  (run, asked) = check_listed([
    ("www/", html_page(body)),
    ("www/o.html", links_to(["/gone"])),
    ("www/e.html", links_to(["/gone"])),
    ("www/a.pdf", FakeResponse {}),
    ("www/n.html", links_to(["/lost"])),
  ])
  expect run.exit_code == 1 and asked.size == 6
  expect run.stdout == """
    DEAD LINKS (1)

    http://www/gone
      The server answered 404.
      on http://www/o.html
        1 click: http://www/ > /o.html
      on http://www/e.html
        1 click: http://www/ > /e.html

    Crawled 3 pages and checked 6 addresses: 1 dead link, 0 missing anchors, 0 redirect loops, 0 unsure.

    """
}

test "an <embed> is followed through a redirect, and an <object>'s anchor is checked" {
  (run, asked) = check_listed([
    ("www/", html_page(`<embed src="/old"><object data="/o.html#x"></object>`)),
    ("www/old", redirect_to("/o.html")),
    ("www/o.html", html_page("<a href=/gone>")),
  ])
  expect run.exit_code == 1 and asked.size == 4
  expect run.stdout == """
    DEAD LINKS (1)

    http://www/gone
      The server answered 404.
      on http://www/o.html
        1 click: http://www/ > /o.html

    MISSING ANCHORS (1)

    http://www/o.html#x
      The page loads, but has no such anchor.
      on http://www/
        the home page

    Crawled 2 pages and checked 4 addresses: 1 dead link, 1 missing anchor, 0 redirect loops, 0 unsure.

    """
}

test "NOT CHECKED has a line for each kind of gap, in a fixed order" {
  (run, asked) = check_listed(
    [
      ("www/", links_to(["/n/1", "/old/a", "https://other.example/"])),
      ("www/n/1", links_to(["/n/2", "/a"])),
      ("www/n/2", links_to(["/n/3"])),
      ("www/a", links_to(["/b"])),
    ],
    "--docs DOCS --max-series 0 --exclude /old --max-addresses 4",
  )
  expect run.exit_code == 3 and asked.size == 4
  expect run.stdout == """
    NOT CHECKED

    1 address and all beyond, because the crawl reached --max-addresses
    the docs host, docs, which got no request, keeps the site from passing
    the links on 1 page like http://www/n/*, which may go on forever, keep the site from passing (see --max-series and --endless)
    1 address that you excluded
    1 address at other.example, which isn't a permitted host

    Crawled 3 pages and checked 4 addresses: 0 dead links, 0 missing anchors, 0 redirect loops, 0 unsure.

    """
}

test "Ctrl-C or SIGTERM prints what was found so far" {
  with_hosts(() => {
    set_peer("docs", :stall)
    process = start_command("--site {host("www")} --http --docs {host("docs")} --exclude /admin")
    wait(10s)
    is_term = each(false, true)
    process.signal(if is_term { :term } else { :int })
    expect process.wait_for_exit(1s) == if is_term { 143 } else { 130 }
    expect process.stdout().starts_with("DEAD LINKS (1)")
    expect process.stdout().contains("1 address and all beyond, because the crawl was interrupted")
    expect not process.stdout().contains("UNSURE") and not process.stdout().contains("no request")
  })
}

test "Ctrl-C ends a pause between tries, and nothing more is asked or blamed" {
  with_hosts(() => {
    process = start_command("--site {host("www")} --http --exclude /admin --jobs 1")
    wait(1s)  // /waking has been busy once, and /sound is waiting its turn.
    process.signal(:int)
    expect process.wait_for_exit(100ms) == 130
    expect Peers.asked.keys() == ["www/", "www/about", "www/gone", "www/waking"]
    expect Peers.asked.all((_, count) => count == 1)
    expect process.stdout().starts_with("DEAD LINKS (1)")
    expect process.stdout().ends_with("0 unsure.\n")
  })
}
