import ./answer { Answer }
import ./crawl { Limits }
import ./hosts { Host, HostNames }
import ./page
import ./sites { crawl_of, crawl_with, html, linking, moved }

fn places(written: [Str]) -> List<Place> {
  written.map(path => Place.parse(path, HostNames(Host { name: "a.test" })) catch _ {
    panic("it's a path")
  })
}

fn report_of(crawled: Crawl, endless: [Str] = [], is_signed_in: Bool = false) -> Text {
  var lines = List<Text>()
  write(crawled, findings.gather(crawled), places(endless), is_signed_in, line => lines.push(line))
  lines.join("\n")
}

fn outcome_of(crawled: Crawl, endless: [Str] = []) -> Outcome {
  outcome(crawled, findings.gather(crawled), places(endless))
}

test "each kind of failure has its section" {
  crawled = crawl_of([
    ("/", linking("/gone /about /busy /admin //b.test/x //b.test/y")),
    ("/about", linking("/old //docs.test/")),
    ("/old", moved("/gone")),
    ("//docs.test/", linking("/api#close /x", "//docs.test/")),
    ("//docs.test/api", html("<p id=open>")),
    ("//docs.test/x", moved("//docs.test/y")),
    ("//docs.test/y", moved("//docs.test/x")),
    ("/busy", :unsure(:busy(503))),
    ("/admin", :barred(:excluded)),
    ("//b.test/x", :barred(:other_host)),
    ("//b.test/y", :barred(:other_host)),
  ])
  expect outcome_of(crawled) == :some_broken
  expect report_of(crawled) == """
    DEAD LINKS (1)

    http://a.test/gone
      The server answered 404.
      on http://a.test/
        the home page
      on http://a.test/about
        1 click: http://a.test/ > /about
        redirected from http://a.test/old

    MISSING ANCHORS (1)

    http://docs.test/api#close
      The page loads, but has no such anchor.
      on http://docs.test/
        2 clicks: http://a.test/ > /about > http://docs.test/

    REDIRECT LOOPS (1)

    http://docs.test/x
      It redirects in a circle: http://docs.test/x > /y > /x
      on http://docs.test/
        2 clicks: http://a.test/ > /about > http://docs.test/

    UNSURE (1)

    http://a.test/busy
      The server answered 503, so it may only be busy.
      on http://a.test/
        the home page

    NOT CHECKED

    1 address that you excluded
    2 addresses at b.test, which isn't a permitted host

    Crawled 4 pages and checked 9 addresses: 1 dead link, 1 missing anchor, 1 redirect loop, 1 unsure.
    """
}

test "a doubt or an overlong chain of redirects has its section and its reason" {
  (served, section, reason) = each(
    (Answer.unsure(:unclear(403)), "UNSURE", "answered 403, which doesn't say"),
    (:unsure(:unauthorized(:held_back)), "UNSURE", "held back, because the address is plain http."),
    (:unsure(:no_answer("it was reset")), "UNSURE", "no whole answer: it was reset."),
    (:unsure(:out_of_time(:reading(301), 2s)), "UNSURE", "of a 301 answer: --timeout allows 2s."),
    (:unsure(:out_of_time(:connecting, 25s)), "UNSURE", "connecting: --timeout allows 25s."),
    (
      :unsure(:out_of_time(:connecting, 1m)),
      "UNSURE",
      "60s, of which an https handshake may take 25s.",
    ),
    (:unsure(:cannot_ask("it's too long")), "UNSURE", "couldn't be asked for: it's too long."),
    (:unsure(:bad_redirect), "UNSURE", "no address that can be followed"),
    (:unsure(:page_too_large), "UNSURE", "too large"),
    (:unsure(:partial_page), "UNSURE", "only a part"),
    (:unsure(:unknown_encoding), "UNSURE", "compressed"),
    (:page(page.Page { is_whole: false }), "UNSURE", "cut short"),
    (moved("/ax"), "REDIRECT LOOPS", "more than 20 times"),
  )
  crawled = crawl_with(Limits {}, target => match target.path[..] {
    "/" => linking("/a")
    "/a" => served
    else => moved(target.path + "x")
  })

  lines = report_of(crawled).lines().map(line => "{line}")
  expect lines[0] == "{section} (1)" and lines[2] == "http://a.test/a" and lines[3].contains(reason)
  expect lines[4] == "  on http://a.test/"
  expect outcome_of(crawled) == if section == "UNSURE" { :unsettled } else { :some_broken }
}

test "the report names each kind of trap, and none passes unless it's endless" {
  nested = crawl_with(Limits { max_series: 1 }, target => linking("more/", target.text()))
  expect report_of(nested)
    .contains("\nthe links on 1 page in ever deeper folders at http://a.test,")

  far = crawl_with(Limits { max_series: 1 }, target => linking(target.path + "a"))
  expect report_of(far).contains("\nthe links on 1 page over 1,000 clicks from home,")
  expect outcome_of(nested) == :unsettled and outcome_of(far) == :unsettled
  expect outcome_of(nested, ["/more"]) == :all_work and outcome_of(far, ["/"]) == :all_work
}

// Holds back /events/2/1, /events/2/2 and, by way of a redirect, /events/3/1.
fn crawl_events(more_links: Str = "") -> Crawl {
  crawl_of(
    [
      ("/", linking("/events/1/1 {more_links}")),
      ("/events/1/1", linking("/events/2/1 /events/2/2 /events/2/next")),
      ("/events/2/1", linking("")),
      ("/events/2/2", linking("")),
      ("/events/2/next", moved("/events/3/1")),
      ("/events/3/1", linking("")),
    ],
    Limits { max_series: 0 },
  )
}

test "a series that's only partly at an endless place gets both lines" {
  expect report_of(crawl_events(), ["/events/2"]).starts_with("""
    NOT CHECKED

    the links on 2 pages like http://a.test/events/*/*, as expected at a place that you named as endless
    the links on 1 page like http://a.test/events/*/*, which may go on forever, keep the site from passing (see --max-series and --endless)

    Crawled
    """)
}

test "a skipped page's own address says whether it's at an endless place" {
  expect outcome_of(crawl_events(), ["/events/2", each("/events/1", "/events/2/next")])
    == :unsettled
  expect outcome_of(crawl_events(), ["/events/2", "/events/3", "/unused"]) == :all_work
}

expect outcome_of(crawl_events("/gone")) == :some_broken

test "an endless place excuses no failure, and not the limit on addresses" {
  expect outcome_of(crawl_events("/events/gone"), ["/events"]) == :some_broken

  stopped = crawl_with(Limits { max_addresses: 5 }, target => linking("?{target.query}x"))
  expect outcome_of(stopped, ["/"]) == :unsettled
}

test "a sound site gets one line" {
  crawled = crawl_of([("/", linking("/"))])
  expect outcome_of(crawled) == :all_work
  expect report_of(crawled)
    == "Crawled 1 page and checked 1 address: 0 dead links, 0 missing anchors, 0 redirect loops, 0 unsure."
}

test "the report says where the crawl stopped short" {
  cut = crawl_with(Limits { max_series: 2 }, target => linking("?{target.query}x"))
  expect report_of(cut)
    .contains("\nthe links on 1 page like http://a.test/?*, which may go on forever")
  expect outcome_of(cut) == :unsettled

  stopped = crawl_of([("/", linking("/a /b"))], Limits { max_addresses: 1 })
  expect report_of(stopped)
    .contains("\n2 addresses and all beyond, because the crawl reached --max-addresses")
  expect outcome_of(stopped) == :unsettled
}

expect report_of(crawl_of([])).contains("404.\n  It's the home page.\n")
expect outcome_of(crawl_of([("/", linking("http://"))])) == :unsettled

test "a page can't put control characters or lines of its own in the report" {
  text =
    report_of(crawl_of([("/", html("<a href=#%1B[2J%0Aforged><a href='http://\u{1b}\nforged'>"))]))
  expect not text.contains("\u{1b}") and not text.contains("\nforged")
}

test "no spelling of a link with a bare % can put control characters or lines in the report" {
  text = report_of(crawl_of([
    ("/", html("<a href='/5%#\u{1b}\nforged'><a href='5%#\u{1b}\nforged'>")),
    ("/5%", :bare_percent),
  ]))
  expect text.contains("also written as")
    and not text.contains("\u{1b}")
    and not text.contains("\nforged")
}

test "a host's name or a call's failure can't put control characters or lines in the report" {
  text = report_of(crawl_of([
    ("/", linking("/a //é\u{9b}.test/")),
    ("/a", :unsure(:no_answer("\u{1b}[2J\nforged"))),
    ("//é\u{9b}.test/", :barred(:other_host)),
  ]))
  expect not text.contains("\u{1b}")
    and not text.contains("\u{9b}")
    and not text.contains("\nforged")
}

test "destinations are sorted, and the other host with most links is first" {
  crawled = crawl_with(Limits {}, target => {
    if target.host != "a.test" { return :barred(:other_host) }
    if target.path == "/" { linking("/z /y //b.test/ //c.test/ //c.test/x") } else { :gone(404) }
  })

  lines = report_of(crawled)
    .lines()
    .filter(line => line.starts_with("http") or line.contains(" at "))
    .map(line => "{line.cut(',').0}")
  expect lines
    == ["http://a.test/y", "http://a.test/z", "2 addresses at c.test", "1 address at b.test"]
}

test "a signed-in run doesn't show a password in a link that can't be read" {
  crawled =
    crawl_of([("/", linking("https://ann:se{each("/", "#", "?@")}cret@a.test/b http://[/"))])
  shown = report_of(crawled, is_signed_in: true)
  expect shown.contains(`"...@a.test/b"`) and shown.contains(`"http://[/"`)
  expect not shown.contains("cret") and report_of(crawled).contains("cret@a.test/b")
}
