// Words the findings for a person.
import printf
import ./address { Address }
import ./answer { Doubt, Stage }
import ./crawl { Crawl }
import ./fetch
import ./findings { Finding, Findings }
import ./login { SignIn }
import ./redirects
import ./scope { Place }
import ./traps { Series }
import ./verdict { Failure }

// The sections are printed in this order.
table Section     | title: Str        | one: Str         | many: Str         | is_definite: Bool {
  dead            | "DEAD LINKS"      | "dead link"      | "dead links"      | true
  missing_anchors | "MISSING ANCHORS" | "missing anchor" | "missing anchors" | true
  redirect_loops  | "REDIRECT LOOPS"  | "redirect loop"  | "redirect loops"  | true
  unsure          | "UNSURE"          | "unsure"         | "unsure"          | false
}

table section_of(failure: Failure) -> Section {
  :dead(_, _)                                 => :dead
  :missing_anchor(_, _)                       => :missing_anchors
  :redirect_loop(_) or :too_many_redirects(_) => :redirect_loops
  :unsure(_, _) or :cookie_circle(_) or :maybe_cut_short(_) => :unsure
  :bare_percent(_) or :malformed(_)           => :unsure
}

pub table Outcome | exit_code: u8 {
  all_work        | 0
  some_broken     | 1
  unsettled       | 3
}

// `endless` has the places that the user knows to go on forever.
pub fn outcome(crawled: Crawl, found: Findings, endless: [Place]) -> Outcome {
  // A site passes just when no page's links were skipped but at an endless place, every link was
  // asked about, none failed or was in doubt, and the docs host wasn't missed.
  claim (result == :all_work)
    == (found.failures.is_empty()
      and found.unasked.is_empty()
      and found.missed_docs is none
      and every location, _ in crawled.held_back {
        any place in endless { place.surely_holds(location) }
      })

  // Doubt alone never counts as a broken site, and never hides one.
  claim (result == :some_broken) == any failure, _ in found.failures {
    failure is :dead(_, _) | :missing_anchor(_, _) | :redirect_loop(_) | :too_many_redirects(_)
  }

  if found.failures.any((failure, _) => section_of(failure).is_definite) { return :some_broken }
  if not found.failures.is_empty() or not found.unasked.is_empty() { return :unsettled }
  if found.missed_docs is not none { return :unsettled }
  if crawled.held_back.all((location, _) => is_endless(location, endless)) {
    :all_work
  } else {
    :unsettled
  }
}

fn is_endless(location: Address, endless: [Place]) -> Bool {
  endless.any(place => place.surely_holds(location))
}

// Passes the report to `print`, a line at a time.
pub fn write(
  crawled: Crawl,
  found: Findings,
  endless: [Place],
  is_signed_in: Bool,
  print: fn(Str),
) {
  // Each failure is written, with its own referrers.
  claim every failure, _ in found.failures { is_written(failure) }

  claim before write_failure(_, failure, finding, _, _) {
    found.failures.get(failure) is some(own) and identical(own, finding)
  }

  var totals = List<Text>()
  for done, section in Section.all {
    invariant every failure, _ in found.failures {
      Int(section_of(failure)) >= done or is_written(failure)
    }

    failures = found.failures.keys().filter(failure => section_of(failure) == section)
    totals.push(failures.size.with_noun(section.one, section.many))
    if not failures.is_empty() { print("{section.title} ({failures.size})\n") }

    in_order = failures.sorted_by(failure => heading(failure, found.of(failure), is_signed_in))

    for at, failure in in_order {
      invariant every earlier in in_order[..at] { is_written(earlier) }

      write_failure(crawled, failure, found.of(failure), is_signed_in, print)
    }
  }

  gaps = gap_lines(crawled, found, endless)
  if not gaps.is_empty() { print("NOT CHECKED\n\n{gaps.join("\n")}\n") }

  pages = crawled.visits.size.with_noun("page", "pages")
  print("Crawled {pages} and checked {addresses_text(crawled.asked_count)}: {totals.join(", ")}.")
}

spec fn is_written(failure: Failure) -> Bool {
  any write_failure(_, written, _, _, _) returned _ { written == failure }
}

fn write_failure(
  crawled: Crawl,
  failure: Failure,
  finding: Finding,
  is_signed_in: Bool,
  print: fn(Str),
) {
  // An anchor's name and a link's spelling are the site's own text, which mustn't drive a terminal.
  print(printf.replace_control_chars(heading(failure, finding, is_signed_in)))
  print("  {printf.replace_control_chars(explanation(failure))}")
  for at in 1..finding.spellings.size {
    quoted = quote_link(finding.spellings.key_at(at), is_signed_in)
    print("  also written as {printf.replace_control_chars(quoted)}")
  }

  if finding.referrers.is_empty() { print("  It's the home page.") }

  for visit, used in finding.referrers {
    path = crawled.click_path(visit).map(step => crawled.visits[step].address)
    print("  on {crawled.visits[visit].address.text()}")
    print("    {path_line(path)}")
    for start in used {
      if destination(failure) != start { print("    redirected from {start.text()}") }
    }
  }

  print("")
}

fn destination(failure: Failure) -> Address? {
  match failure {
    :dead(target, _)
      | :missing_anchor(target, _)
      | :too_many_redirects(target)
      | :unsure(target, _)
      | :maybe_cut_short(target)
      | :bare_percent(target) => target
    :redirect_loop(cycle) | :cookie_circle(cycle) => cycle[0]
    :malformed(_) => none
  }
}

// A destination that couldn't be asked for is quoted as the site first writes it.
fn heading(failure: Failure, finding: Finding, is_signed_in: Bool) -> Text {
  if not finding.spellings.is_empty() {
    return quote_link(finding.spellings.key_at(0), is_signed_in)
  }

  location = destination(failure)?.text() else ""
  if failure is :missing_anchor(_, name) { "{location}#{name}" } else { location }
}

// A site may write its own login into a link.
fn quote_link(written: Str, is_signed_in: Bool) -> Text {
  if is_signed_in { login.quote_without_login(written) } else { "\"{written}\"" }
}

fn explanation(failure: Failure) -> Text {
  match failure {
    :dead(_, status) => "The server answered {status}."
    :missing_anchor(_, _) => "The page loads, but has no such anchor."
    :redirect_loop(cycle) => "It redirects in a circle: {trail(cycle + [cycle[0]])}"
    :too_many_redirects(_) => "It redirects more than {redirects.max_redirects} times."
    :cookie_circle(cycle) => "It redirects in a circle that sets a cookie, so a browser may get through with the cookie: {trail(cycle + [cycle[0]])}"
    :unsure(_, doubt) => doubt_text(doubt)
    :maybe_cut_short(_) =>
      "The page has no stated size and doesn't end with </html>, so it may have been cut short."
    :bare_percent(_) => "Its path has a % without two hex digits after it, which some servers refuse, so nothing was asked. Write %25 for that %, in the link, its <base> or its redirect."
    :malformed(_) => "It can't be read as an address, so nothing was asked."
  }
}

fn doubt_text(doubt: Doubt) -> Text {
  match doubt {
    :busy(status) => "The server answered {status}, so it may only be busy."
    :unclear(status) => "The server answered {status}, which doesn't say that the address is gone."
    :unauthorized(sign_in) => "The server answered 401. {sign_in_text(sign_in)}"
    :out_of_time(:connecting, allowed) if allowed > fetch.longest_handshake => "It ran out of time while connecting: --timeout allows {allowed}, of which an https handshake may take {fetch.longest_handshake}."
    :out_of_time(stage, allowed) =>
      "It ran out of time {stage_text(stage)}: --timeout allows {allowed}."
    :no_answer(reason) => "There was no whole answer: {reason}."
    :cannot_ask(reason) => "It couldn't be asked for: {reason}."
    :bad_redirect => "It redirects to no address that can be followed."
    :goes_to_live_site => "It redirects to the same address on the live site, which wasn't checked."
    :page_too_large => "The page is too large to read."
    :partial_page => "The server sent only a part of the page."
    :unknown_encoding => "The page is compressed in a way that wasn't asked for, and can't be read."
  }
}

table sign_in_text(sign_in: SignIn) -> Str {
  :sent          => "The login was refused."
  :held_back     => "The login was held back, because the address is plain http."
  :none_for_site => "No login was given for this host: see --site-user."
  :none_for_docs => "No login was given for this host: see --docs-user."
}

fn stage_text(stage: Stage) -> Text {
  match stage {
    :connecting => "while connecting"
    :waiting => "while waiting for an answer"
    :reading(status) => "while reading the body of a {status} answer"
  }
}

fn path_line(path: [Address]) -> Text {
  if path.size == 1 {
    "the home page"
  } else {
    "{(path.size - 1).with_noun("click", "clicks")}: {trail(path)}"
  }
}

// Names a step's host only where it changes.
fn trail(steps: [Address]) -> Text {
  List
    .filled_by(steps.size, at => {
      is_same_origin = at > 0 and steps[at].origin() == steps[at - 1].origin()
      if is_same_origin { steps[at].path_and_query() } else { steps[at].text() }
    })
    .join(" > ")
}

fn gap_lines(crawled: Crawl, found: Findings, endless: [Place]) -> List<Text> {
  // There's a line for a crawl that stopped, for a missed docs host, and for each series that was
  // cut off.
  claim result.size
    >= Int(crawled.stop is not none)
      + Int(found.missed_docs is not none)
      + count_skipped(crawled, endless).size

  var lines = List<Text>()
  if crawled.stop is some(stop) {
    cause = match stop {
      :too_many_addresses => "the crawl reached --max-addresses"
      :interrupted => "the crawl was interrupted"
    }

    lines.push("{addresses_text(found.unasked.size)} and all beyond, because {cause}")
  }

  if found.missed_docs is some(docs) {
    lines.push("the docs host, {docs.text()}, which got no request, keeps the site from passing")
  }

  for skip, count in count_skipped(crawled, endless) { lines.push(skip_line(skip, count)) }

  if not found.excluded.is_empty() {
    lines.push("{addresses_text(found.excluded.size)} that you excluded")
  }

  var hosts = Map<Text, Int>()
  for target in found.on_other_hosts {
    hosts.increment(printf.replace_control_chars(target.host_and_port()))
  }

  for entry in hosts.entry_list().sorted_by(entry => (-entry.value, entry.key[..])) {
    lines.push("{addresses_text(entry.value)} at {entry.key}, which isn't a permitted host")
  }

  lines
}

// A series may have pages both at an endless place and elsewhere, which are counted apart.
data Skip { series: Series, is_expected: Bool }

fn count_skipped(crawled: Crawl, endless: [Place]) -> Map<Skip, Int> {
  claim every location, series in crawled.held_back {
    result.has(Skip { series, is_expected: is_endless(location, endless) })
  }

  claim result.values().sum() == crawled.held_back.size

  var counts = Map<Skip, Int>()
  for location, series in crawled.held_back {
    counts.increment(Skip { series, is_expected: is_endless(location, endless) })
  }

  counts
}

fn skip_line(skip: Skip, count: Int) -> Text {
  links = "the links on {count.with_noun("page", "pages")} {series_text(skip.series)}"
  if skip.is_expected {
    "{links}, as expected at a place that you named as endless"
  } else {
    "{links}, which may go on forever, keep the site from passing (see --max-series and --endless)"
  }
}

fn addresses_text(count: Int) -> Text { count.with_noun("address", "addresses") }

fn series_text(series: Series) -> Text {
  match series {
    :alike(pattern) => "like {pattern}"
    :nested(origin) => "in ever deeper folders at {origin}"
    :far => "over {traps.far_clicks.with_commas()} clicks from home"
  }
}
