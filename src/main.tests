// These tests run the real main against fake hosts, on a simulated network and clock.
import server/scenarios {
  CommandResult, FakeResponse, PeerRequest, Peers, peer_address, run_command, set_peer,
  start_command, wait,
}
import ./end_to_end/fake_hosts { check_listed, html_page, links_to, path_of }
import ./end_to_end/sample_site { SampleHosts, check_with_docs, check_without_docs }
import ./model { Site }

with scenarios

with Peers = SampleHosts {}

// ## Running the command

// A fake host's address, as an option takes it.
pub fn host(name: Str) -> Text { peer_address(name).trim_prefix("http://") }

// Starts the hosts www, docs and other, which the test's `Peers` answers for, and runs the scene.
pub fn with_hosts(scene: fn()) {
  for name in ["www", "docs", "other"] { _ = peer_address(name) }
  scenarios.run(main, autostart: false, scene)
}

// Checks www by http, in a scene. DOCS in `options` stands for the docs host, and `variables` has
// NAME=value words. The output has each host's name in place of its address.
pub fn check(options: Str, variables: Str = "") -> CommandResult {
  arguments = "--site {host("www")} --http {options.replace("DOCS", host("docs"))}"
  run = run_command("{variables} {arguments}")
  CommandResult { ..run, stdout: with_host_names(run.stdout), stderr: with_host_names(run.stderr) }
}

// Does a `check` in a scene of its own.
pub fn start_and_check(options: Str = "", variables: Str = "") -> CommandResult {
  var run = CommandResult {}
  with_hosts(() => run = check(options, variables))
  run
}

pub fn with_host_names(text: Str) -> Text {
  var named: Text = text
  for name in ["www", "docs", "other"] { named = named.replace(host(name), name) }
  named
}

// Runs a whole command line in a scene, and expects it to be refused with no request. Returns the
// message.
pub fn refusal(arguments: Str) -> Text {
  run = run_command(arguments)
  expect run.exit_code == 2 and run.stdout == ""
  expect Peers.respond never called
  run.stderr
}

// ## The sample site

const whole_report = """
  DEAD LINKS (1)

  http://www/gone
    The server answered 404.
    on http://www/
      the home page
    on http://docs/guide
      2 clicks: http://www/ > /about > http://docs/guide

  MISSING ANCHORS (1)

  http://docs/guide#nowhere
    The page loads, but has no such anchor.
    on http://docs/guide
      2 clicks: http://www/ > /about > http://docs/guide

  REDIRECT LOOPS (1)

  http://docs/loop
    It redirects in a circle: http://docs/loop > /loop
    on http://docs/guide
      2 clicks: http://www/ > /about > http://docs/guide

  NOT CHECKED

  4 addresses that you excluded
  2 addresses at other, which isn't a permitted host

  Crawled 4 pages and checked 10 addresses: 1 dead link, 1 missing anchor, 1 redirect loop, 0 unsure.

  """

test "it crawls both hosts, and asks for each address once unless it's busy" {
  with_hosts(() => {
    expect check_with_docs("--jobs {each(1, 8)}")
      == CommandResult { exit_code: 1, stdout: whole_report }
    expect Peers.asked.all((path, count) => count == if path == "www/waking" { 2 } else { 1 })
  })
}

test "it makes as many requests at once as --jobs allows, and no more" {
  with_hosts(() => {
    (option, jobs) = each(("--jobs 1", 1), ("--jobs 3", 3), ("", 8), ("--jobs 50", 20))
    expect check_without_docs("--home /gallery {option}").exit_code == 0

    starts = Peers.slow_starts
    at_once = starts.map(start => starts.count(other => other <= start < other + 5s))
    expect starts.size == 20 and at_once.max() == jobs
  })
}

test "an excluded host gets no request" {
  with_hosts(() => {
    expect check_with_docs("--exclude {host("docs")}").stdout
      .contains("5 addresses that you excluded")
    expect not Peers.asked.any((path, _) => path.starts_with("docs"))
  })
}

test "a home page that gives nothing to crawl is an error" {
  with_hosts(() => {
    (home, message) = each(
      ("/to-other", "http://other/x, which isn't on a permitted host"),
      ("/admin", "http://www/admin, which is excluded"),
      ("/waking", "http://www/waking, which isn't HTML"),
    )
    expect check_with_docs("--home {home}")
      == CommandResult { exit_code: 2, stderr: "linkcheck: the home page is {message}\n" }
  })
}

test "Ctrl-C or SIGTERM prints what was found so far" {
  with_hosts(() => {
    set_peer("docs", :stall)
    process = start_command("--site {host("www")} --http --docs {host("docs")} --exclude /admin")
    wait(10s)
    is_term = each(false, true)
    process.signal(if is_term { :term } else { :int })
    expect process.wait_for_exit(1s) == if is_term { 143 } else { 130 }
    expect process.stdout().starts_with("DEAD LINKS (1)")
    expect process.stdout().contains("1 address and all beyond, because the crawl was interrupted")
    expect not process.stdout().contains("UNSURE") and not process.stdout().contains("no request")
  })
}

test "Ctrl-C ends a pause between tries, and nothing more is asked or blamed" {
  with_hosts(() => {
    process = start_command("--site {host("www")} --http --exclude /admin --jobs 1")
    wait(1s)  // /waking has been busy once, and /sound is waiting its turn.
    process.signal(:int)
    expect process.wait_for_exit(100ms) == 130
    expect Peers.asked.keys() == ["www/", "www/about", "www/gone", "www/waking"]
    expect Peers.asked.all((_, count) => count == 1)
    expect process.stdout().starts_with("DEAD LINKS (1)")
    expect process.stdout().ends_with("0 unsure.\n")
  })
}

// ## Embedded pages

test "a page in an <object> or an <embed> is crawled, and one that a <link> names isn't" {
  body = """
    <object data="/o.html"></object><embed src="/e.html"><embed src="/a.pdf">
    <link rel="next" href="/n.html">
    """
  (run, asked) = check_listed([
    ("www/", html_page(body)),
    ("www/o.html", links_to(["/gone"])),
    ("www/e.html", links_to(["/gone"])),
    ("www/a.pdf", FakeResponse {}),
    ("www/n.html", links_to(["/lost"])),
  ])
  expect run.exit_code == 1 and asked.size == 6
  expect run.stdout == """
    DEAD LINKS (1)

    http://www/gone
      The server answered 404.
      on http://www/o.html
        1 click: http://www/ > /o.html
      on http://www/e.html
        1 click: http://www/ > /e.html

    Crawled 3 pages and checked 6 addresses: 1 dead link, 0 missing anchors, 0 redirect loops, 0 unsure.

    """
}

// ## Random sites

shared type RandomHosts { site: Site = Site(0), asked: Set<Int> = Set() }

RandomHosts is Peers {
  fn respond(edit self, request: PeerRequest) -> FakeResponse {
    place = @site.open_place(request.peer, path_of(request))
      else panic("{request.peer} was asked for {request.route}, which is out of bounds")
    expect @asked.add(place)
    expect request.header("authorization") == @site.login_at(request.peer)
    expect request.header("cookie") is none
    @site.response(place)
  }
}

// Returns the report.
fn check_random_site(site: Site) -> Text {
  var hosts = RandomHosts { site }
  options = "--docs DOCS --tries 1 {site.options()}"
  run = with Peers = edit hosts { start_and_check(options, model.passwords) }

  asked = hosts.asked
  expected = site.expected(asked)
  expect run.stderr == "" and not run.stdout.contains("secret")
  expect not run.stdout.contains("www.live") and not run.stdout.contains("docs.live")
  expect expected.needed.has_all(asked)
    and asked.size == min(expected.needed.size, site.max_addresses)
  expect model.failures_in(run.stdout).sorted()
    == expected.failures.map(failure => with_host_names(failure)).sorted()

  unexcused = expected.held_back - expected.held_back_at_endless
  expect model.held_back_in(run.stdout, "as expected") == expected.held_back_at_endless
  expect model.held_back_in(run.stdout, "keep the site from passing") == unexcused
  expect run.stdout.contains(
    "Crawled {expected.visited.with_noun("page", "pages")} and checked {asked.size} "
  )

  // At its limit, the crawl doesn't look at what's left, even if that's all out of bounds.
  is_cut_short = run.stdout.contains("reached --max-addresses")
  if is_cut_short != (asked.size < expected.needed.size) {
    expect is_cut_short and asked.size == site.max_addresses and expected.leads_out_of_bounds
  }

  expect run.stdout.contains("docs, which got no request") == expected.misses_docs

  is_broken = expected.failures.any(failure => not failure.starts_with("UNSURE"))
  is_unsettled =
    is_cut_short or unexcused > 0 or expected.misses_docs or not expected.failures.is_empty()
  expect run.exit_code == if is_broken { 1 } else if is_unsettled { 3 } else { 0 }
  run.stdout
}

test "the command agrees with a model on any small site" (seed: u64) {
  _ = check_random_site(Site(seed))
}

test "and on one where only its skipped pages can keep it from passing" (seed: u64) {
  _ = check_random_site(Site(seed).mended())
}

test "--dead lists the same links on the same pages, as dead or as unsure" (seed: u64) {
  listed = [Site(seed), Site(seed).without_dead()].map(site => {
    failures = model.failures_in(check_random_site(site))
    failures.map(failure => failure.replace("UNSURE", "DEAD")).sorted()
  })

  expect listed[0] == listed[1]
}

test "those sites reach both limits, and each kind of failure" {
  reports = List.filled_by(120, seed => check_random_site(Site(u64(seed)))).join("")
  for sign in [
    "DEAD",
    "MISSING",
    "LOOPS",
    "UNSURE",
    "--max-series",
    "--max-addresses",
    "4 clicks",
    "got no request",
    "answered 403.",
    "answered 403, which",
    "answered 403, so it may only be busy",
  ] {
    expect reports.contains(sign)
  }
}

test "the mended sites have skipped pages of each sort, alone and together" {
  reports = List.filled_by(100, seed => check_random_site(Site(u64(seed)).mended()))
  sorts =
    reports.map(text => (text.contains("as expected"), text.contains("keep the site from passing")))
  expect Set.of(sorts).size == 4
}
