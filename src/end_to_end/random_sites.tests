// Compares the command with the plain model in model.tests, on random sites.
import server/scenarios { FakeResponse, PeerRequest, Peers }
import ../main { start_and_check, with_host_names }
import ./fake_hosts { path_of }
import ./model { Site }

with scenarios

shared type RandomHosts { site: Site = Site(0), asked: Set<Int> = Set() }

RandomHosts is Peers {
  fn respond(edit self, request: PeerRequest) -> FakeResponse {
    place = @site.open_place(request.peer, path_of(request))
      else panic("{request.peer} was asked for {request.route}, which is out of bounds")
    expect @asked.add(place)
    expect request.header("authorization") == @site.login_at(request.peer)
    expect request.header("cookie") is none
    @site.response(place)
  }
}

// Returns the report.
fn check_random_site(site: Site) -> Text {
  var hosts = RandomHosts { site }
  options = "--docs DOCS --tries 1 {site.options()}"
  run = with Peers = edit hosts { start_and_check(options, model.passwords) }

  asked = hosts.asked
  expected = site.expected(asked)
  expect run.stderr == "" and not run.stdout.contains("secret")
  expect not run.stdout.contains("www.live") and not run.stdout.contains("docs.live")
  expect expected.needed.has_all(asked)
    and asked.size == min(expected.needed.size, site.max_addresses)
  expect model.failures_in(run.stdout).sorted()
    == expected.failures.map(failure => with_host_names(failure)).sorted()

  unexcused = expected.held_back - expected.held_back_at_endless
  expect model.held_back_in(run.stdout, "as expected") == expected.held_back_at_endless
  expect model.held_back_in(run.stdout, "keep the site from passing") == unexcused
  expect run.stdout.contains(
    "Crawled {expected.visited.with_noun("page", "pages")} and checked {asked.size} "
  )

  // At its limit, the crawl doesn't look at what's left, even if that's all out of bounds.
  is_cut_short = run.stdout.contains("reached --max-addresses")
  if is_cut_short != (asked.size < expected.needed.size) {
    expect is_cut_short and asked.size == site.max_addresses and expected.leads_out_of_bounds
  }

  expect run.stdout.contains("docs, which got no request") == expected.misses_docs

  is_broken = expected.failures.any(failure => not failure.starts_with("UNSURE"))
  is_unsettled =
    is_cut_short or unexcused > 0 or expected.misses_docs or not expected.failures.is_empty()
  expect run.exit_code == if is_broken { 1 } else if is_unsettled { 3 } else { 0 }
  run.stdout
}

test "the command agrees with a model on any small site" (seed: u64) {
  _ = check_random_site(Site(seed))
}

test "the command agrees with a model on a site whose only flaw is its skipped pages" (seed: u64) {
  _ = check_random_site(Site(seed).mended())
}

test "--dead lists the same links on the same pages, as dead or as unsure" (seed: u64) {
  listed = [Site(seed), Site(seed).without_dead()].map(site => {
    failures = model.failures_in(check_random_site(site))
    failures.map(failure => failure.replace("UNSURE", "DEAD")).sorted()
  })

  expect listed[0] == listed[1]
}

test "the random sites reach both limits, and each kind of failure" {
  reports = List.filled_by(120, seed => check_random_site(Site(u64(seed)))).join("")
  for sign in [
    "DEAD",
    "MISSING",
    "LOOPS",
    "UNSURE",
    "--max-series",
    "--max-addresses",
    "4 clicks",
    "got no request",
    "answered 403.",
    "answered 403, which",
    "answered 403, so it may only be busy",
  ] {
    expect reports.contains(sign)
  }
}

test "the mended random sites have skipped pages of each sort, alone and together" {
  reports = List.filled_by(100, seed => check_random_site(Site(u64(seed)).mended()))
  sorts =
    reports.map(text => (text.contains("as expected"), text.contains("keep the site from passing")))
  expect Set.of(sorts).size == 4
}
