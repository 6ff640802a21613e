// These tests run the real main against fake hosts, on a simulated network and clock.
import server/scenarios {
  CommandResult, FakeResponse, PeerRequest, Peers, peer_address, run_command, set_peer,
  start_command, wait,
}
import ./end_to_end/fake_hosts {
  check_listed, check_listed_with_aliases, html_page, links_to, passwords, path_of, redirect_to,
  site_aliases,
}
import ./end_to_end/sample_site { SampleHosts, check_with_docs, check_without_docs }
import ./model { Site }

with scenarios

with Peers = SampleHosts {}

// ## Running the command

// A fake host's address, as an option takes it.
pub fn host(name: Str) -> Text { peer_address(name).trim_prefix("http://") }

// Starts the hosts www, docs and other, which the test's `Peers` answers for, and runs the scene.
pub fn with_hosts(scene: fn()) {
  for name in ["www", "docs", "other"] { _ = peer_address(name) }
  scenarios.run(main, autostart: false, scene)
}

// Checks www by http, in a scene. DOCS in `options` stands for the docs host, and `variables` has
// NAME=value words. The output has each host's name in place of its address.
pub fn check(options: Str, variables: Str = "") -> CommandResult {
  arguments = "--site {host("www")} --http {options.replace("DOCS", host("docs"))}"
  run = run_command("{variables} {arguments}")
  CommandResult { ..run, stdout: with_host_names(run.stdout), stderr: with_host_names(run.stderr) }
}

// Does a `check` in a scene of its own.
pub fn start_and_check(options: Str = "", variables: Str = "") -> CommandResult {
  var run = CommandResult {}
  with_hosts(() => run = check(options, variables))
  run
}

pub fn with_host_names(text: Str) -> Text {
  var named: Text = text
  for name in ["www", "docs", "other"] { named = named.replace(host(name), name) }
  named
}

// Runs a whole command line in a scene, and expects it to be refused with no request. Returns the
// message.
pub fn refusal(arguments: Str) -> Text {
  run = run_command(arguments)
  expect run.exit_code == 2 and run.stdout == ""
  expect Peers.respond never called
  run.stderr
}

// ## The sample site

const whole_report = """
  DEAD LINKS (1)

  http://www/gone
    The server answered 404.
    on http://www/
      the home page
    on http://docs/guide
      2 clicks: http://www/ > /about > http://docs/guide

  MISSING ANCHORS (1)

  http://docs/guide#nowhere
    The page loads, but has no such anchor.
    on http://docs/guide
      2 clicks: http://www/ > /about > http://docs/guide

  REDIRECT LOOPS (1)

  http://docs/loop
    It redirects in a circle: http://docs/loop > /loop
    on http://docs/guide
      2 clicks: http://www/ > /about > http://docs/guide

  NOT CHECKED

  4 addresses that you excluded
  2 addresses at other, which isn't a permitted host

  Crawled 4 pages and checked 10 addresses: 1 dead link, 1 missing anchor, 1 redirect loop, 0 unsure.

  """

test "it crawls both hosts, and asks for each address once unless it's busy" {
  with_hosts(() => {
    expect check_with_docs("--jobs {each(1, 8)}")
      == CommandResult { exit_code: 1, stdout: whole_report }
    expect Peers.asked.all((path, count) => count == if path == "www/waking" { 2 } else { 1 })
  })
}

test "it makes as many requests at once as --jobs allows, and no more" {
  with_hosts(() => {
    (option, jobs) = each(("--jobs 1", 1), ("--jobs 3", 3), ("", 8), ("--jobs 50", 20))
    expect check_without_docs("--home /gallery {option}").exit_code == 0

    starts = Peers.slow_starts
    at_once = starts.map(start => starts.count(other => other <= start < other + 5s))
    expect starts.size == 20 and at_once.max() == jobs
  })
}

test "an excluded host gets no request" {
  with_hosts(() => {
    expect check_with_docs("--exclude {host("docs")}").stdout
      .contains("5 addresses that you excluded")
    expect not Peers.asked.any((path, _) => path.starts_with("docs"))
  })
}

test "a home page that gives nothing to crawl is an error" {
  with_hosts(() => {
    (home, message) = each(
      ("/to-other", "http://other/x, which isn't on a permitted host"),
      ("/admin", "http://www/admin, which is excluded"),
      ("/waking", "http://www/waking, which isn't HTML"),
    )
    expect check_with_docs("--home {home}")
      == CommandResult { exit_code: 2, stderr: "linkcheck: the home page is {message}\n" }
  })
}

test "Ctrl-C or SIGTERM prints what was found so far" {
  with_hosts(() => {
    set_peer("docs", :stall)
    process = start_command("--site {host("www")} --http --docs {host("docs")} --exclude /admin")
    wait(10s)
    is_term = each(false, true)
    process.signal(if is_term { :term } else { :int })
    expect process.wait_for_exit(1s) == if is_term { 143 } else { 130 }
    expect process.stdout().starts_with("DEAD LINKS (1)")
    expect process.stdout().contains("1 address and all beyond, because the crawl was interrupted")
    expect not process.stdout().contains("UNSURE") and not process.stdout().contains("no request")
  })
}

test "Ctrl-C ends a pause between tries, and nothing more is asked or blamed" {
  with_hosts(() => {
    process = start_command("--site {host("www")} --http --exclude /admin --jobs 1")
    wait(1s)  // /waking has been busy once, and /sound is waiting its turn.
    process.signal(:int)
    expect process.wait_for_exit(100ms) == 130
    expect Peers.asked.keys() == ["www/", "www/about", "www/gone", "www/waking"]
    expect Peers.asked.all((_, count) => count == 1)
    expect process.stdout().starts_with("DEAD LINKS (1)")
    expect process.stdout().ends_with("0 unsure.\n")
  })
}

// ## A docs host that gets no request

const docs_line = "the docs host, docs, which got no request, keeps the site from passing\n"

test "a site doesn't pass if its docs host got no request, unless all of that is excluded" {
  picture = html_page("<img src=//docs.example.com/a.png>")
  (served, options, exit_code, requests, has_line) = each(
    (links_to([]), "", 3, 2, true),
    (links_to([]), "--endless DOCS", 3, 2, true),
    (links_to([]), "--exclude DOCS", 0, 2, false),
    (FakeResponse { status: 404 }, "", 1, 2, true),
    (picture, "", 0, 3, false),
    (picture, "--exclude DOCS/a.png", 3, 2, true),
  )
  (run, asked) = check_listed_with_aliases(
    [("www/", links_to(["/a"])), ("www/a", served), ("docs/a.png", FakeResponse {})],
    options,
  )
  expect run.exit_code == exit_code and asked.size == requests
  expect run.stdout.contains("NOT CHECKED\n\n{docs_line}") == has_line
  expect run.stdout.contains("docs") == has_line and run.stdout.ends_with(" 0 unsure.\n")
}

test "a request that fails is enough, and so is a docs host that's the site's own" {
  with_hosts(() => {
    set_peer("docs", :down)
    expect not check_with_docs("--home /about").stdout.contains("no request")
  })

  (run, _) = check_listed([("www/", links_to([]))], "--docs {host("www")}")
  expect run.exit_code == 0
}

// ## Embedded pages

test "a page in an <object> or an <embed> is crawled, and one that a <link> names isn't" {
  body = """
    <object data="/o.html"></object><embed src="/e.html"><embed src="/a.pdf">
    <link rel="next" href="/n.html">
    """
  (run, asked) = check_listed([
    ("www/", html_page(body)),
    ("www/o.html", links_to(["/gone"])),
    ("www/e.html", links_to(["/gone"])),
    ("www/a.pdf", FakeResponse {}),
    ("www/n.html", links_to(["/lost"])),
  ])
  expect run.exit_code == 1 and asked.size == 6
  expect run.stdout == """
    DEAD LINKS (1)

    http://www/gone
      The server answered 404.
      on http://www/o.html
        1 click: http://www/ > /o.html
      on http://www/e.html
        1 click: http://www/ > /e.html

    Crawled 3 pages and checked 6 addresses: 1 dead link, 0 missing anchors, 0 redirect loops, 0 unsure.

    """
}

// ## A % that begins no escape

test "a link with a bare % is unsure, and nothing is asked for in its place" {
  (run, asked) = check_listed(
    [
      (
        "www/",
        links_to(["/50% off.pdf", "/50%25%20off.pdf", "/old/5%", "https://other.example/5%"]),
      ),
      ("www/50% off.pdf", FakeResponse {}),
    ],
    "--exclude /old",
  )
  expect run.exit_code == 3 and asked.size == 2
  expect run.stdout == """
    UNSURE (1)

    "/50% off.pdf"
      Its path has a % without two hex digits after it, which some servers refuse, so nothing was asked. Write %25 for that %, in the link, its <base> or its redirect.
      on http://www/
        the home page

    NOT CHECKED

    1 address that you excluded
    1 address at other.example, which isn't a permitted host

    Crawled 1 page and checked 2 addresses: 0 dead links, 0 missing anchors, 0 redirect loops, 1 unsure.

    """
}

test "such an address is listed once, with each way that it's written" {
  (run, asked) = check_listed(
    [
      ("www/", links_to(["/a/5%", "/a/b", "/to", "/a/5%25"])),
      ("www/a/b", links_to(["5%", "/a/5%"])),
      ("www/to", redirect_to("https://ann:secret@example.com/a/5%")),
      ("www/a/5%", FakeResponse {}),
    ],
    "{site_aliases} --site-user ann",
    passwords,
  )
  expect run.exit_code == 3
    and asked.size == 4
    and run.stdout.starts_with("UNSURE (1)\n\n\"/a/5%\"\n")
  expect run.stdout.contains("""
      also written as "5%"
      also written as "...@example.com/a/5%"
      on http://www/
        the home page
        redirected from http://www/to
      on http://www/a/b
        1 click: http://www/ > /a/b

    Crawled
    """)
}

test "it's no request to the docs host" {
  (run, asked) = check_listed_with_aliases([("www/", redirect_to("//docs.example.com/5%"))])
  expect run.exit_code == 3 and asked == ["www/"] and run.stdout.contains(docs_line)
  expect run.stdout.starts_with("UNSURE (1)\n\n\"//docs.example.com/5%\"\n")
}

test "a bare % in --home is asked for as %25" {
  (run, asked) = check_listed([("www/5%", links_to(["#team"]))], "--home /5%")
  expect run.exit_code == 0 and asked == ["www/5%"]
}

// Pieces of a name, among them the digits that would make an escape of an earlier %.
const name_pieces: List<Text> = ["%", "%", "%25", "%32", "%e9", "2", "f", "g", " ", "é"]

type NamePiece = Int where 0 <= it < name_pieces.size
type Spot = path | folder | query | fragment
type Way = link | picture | base | redirect
type Whose = own | alias | excluded | other

fn has_only_whole_escapes(name: Str) -> Bool {
  name.split('%')
    .list()[1..]
    .all(rest => rest.size >= 2 and rest.bytes[..2].parse_digits(16) is not none)
}

// The address is a 404, so it's dead if it's asked for in any spelling.
test "an address is asked for just if a browser's request for it has a sound path" (
  pieces: [NamePiece; 3],
  spot: Spot,
  way: Way,
  whose: Whose,
) {
  name = pieces.map(piece => name_pieces[piece]).join("")
  start = match whose {
    :own => "/a"
    :alias => "https://example.com/a"
    :excluded => "/old/a"
    :other => "https://other.example/a"
  }

  written = start + match spot {
    :path => name
    :folder => "{name}/b"
    :query => "?{name}"
    :fragment => "#{name}"
  }

  home = match way {
    :link => "<a href='{written}'>"
    :picture => "<img src='{written}'>"
    :base => "<base href='{written}'><a href='?c'>"
    :redirect => "<a href=/to>"
  }

  (run, asked) = check_listed(
    [("www/", html_page(home)), ("www/to", redirect_to(written))],
    "{site_aliases} --exclude /old",
  )
  (exit_code, requests, said) = match whose {
    :excluded => (0, 0, "1 address that you excluded")
    :other => (0, 0, "1 address at other.example")
    _ if spot is :query | :fragment or has_only_whole_escapes(name) => (1, 1, "DEAD LINKS (1)")
    else => (3, 0, "UNSURE (1)\n\n\"{if way == :base { "?c" } else { written.trim() }}")
  }

  expect run.exit_code == exit_code and run.stdout.contains(said)
  expect asked.count(place => place is not "www/" | "www/to") == requests
}

// ## Random sites

shared type RandomHosts { site: Site = Site(0), asked: Set<Int> = Set() }

RandomHosts is Peers {
  fn respond(edit self, request: PeerRequest) -> FakeResponse {
    place = @site.open_place(request.peer, path_of(request))
      else panic("{request.peer} was asked for {request.route}, which is out of bounds")
    expect @asked.add(place)
    expect request.header("authorization") == @site.login_at(request.peer)
    expect request.header("cookie") is none
    @site.response(place)
  }
}

// Returns the report.
fn check_random_site(site: Site) -> Text {
  var hosts = RandomHosts { site }
  options = "--docs DOCS --tries 1 {site.options()}"
  run = with Peers = edit hosts { start_and_check(options, model.passwords) }

  asked = hosts.asked
  expected = site.expected(asked)
  expect run.stderr == "" and not run.stdout.contains("secret")
  expect not run.stdout.contains("www.live") and not run.stdout.contains("docs.live")
  expect expected.needed.has_all(asked)
    and asked.size == min(expected.needed.size, site.max_addresses)
  expect model.failures_in(run.stdout).sorted()
    == expected.failures.map(failure => with_host_names(failure)).sorted()

  unexcused = expected.held_back - expected.held_back_at_endless
  expect model.held_back_in(run.stdout, "as expected") == expected.held_back_at_endless
  expect model.held_back_in(run.stdout, "keep the site from passing") == unexcused
  expect run.stdout.contains(
    "Crawled {expected.visited.with_noun("page", "pages")} and checked {asked.size} "
  )

  // At its limit, the crawl doesn't look at what's left, even if that's all out of bounds.
  is_cut_short = run.stdout.contains("reached --max-addresses")
  if is_cut_short != (asked.size < expected.needed.size) {
    expect is_cut_short and asked.size == site.max_addresses and expected.leads_out_of_bounds
  }

  expect run.stdout.contains("docs, which got no request") == expected.misses_docs

  is_broken = expected.failures.any(failure => not failure.starts_with("UNSURE"))
  is_unsettled =
    is_cut_short or unexcused > 0 or expected.misses_docs or not expected.failures.is_empty()
  expect run.exit_code == if is_broken { 1 } else if is_unsettled { 3 } else { 0 }
  run.stdout
}

test "the command agrees with a model on any small site" (seed: u64) {
  _ = check_random_site(Site(seed))
}

test "and on one where only its skipped pages can keep it from passing" (seed: u64) {
  _ = check_random_site(Site(seed).mended())
}

test "--dead lists the same links on the same pages, as dead or as unsure" (seed: u64) {
  listed = [Site(seed), Site(seed).without_dead()].map(site => {
    failures = model.failures_in(check_random_site(site))
    failures.map(failure => failure.replace("UNSURE", "DEAD")).sorted()
  })

  expect listed[0] == listed[1]
}

test "those sites reach both limits, and each kind of failure" {
  reports = List.filled_by(120, seed => check_random_site(Site(u64(seed)))).join("")
  for sign in [
    "DEAD",
    "MISSING",
    "LOOPS",
    "UNSURE",
    "--max-series",
    "--max-addresses",
    "4 clicks",
    "got no request",
    "answered 403.",
    "answered 403, which",
    "answered 403, so it may only be busy",
  ] {
    expect reports.contains(sign)
  }
}

test "the mended sites have skipped pages of each sort, alone and together" {
  reports = List.filled_by(100, seed => check_random_site(Site(u64(seed)).mended()))
  sorts =
    reports.map(text => (text.contains("as expected"), text.contains("keep the site from passing")))
  expect Set.of(sorts).size == 4
}
