// A site that many tests crawl, each from the --home that suits it. Its /admin is always excluded.
import server/scenarios { CommandResult, FakeResponse, PeerRequest, Peers, peer_address }
import ../main { check }
import ./fake_hosts { links_to, path_of, place_of, redirect_to, with_cookie }

// `asked` counts the requests, by host and path. `slow_starts` has the time of each for a slow
// file.
pub shared type SampleHosts {
  pub asked: Map<Text, Int> = Map(),
  pub slow_starts: List<Moment> = [],
}

pub SampleHosts is Peers {
  fn respond(edit self, request: PeerRequest) -> FakeResponse {
    path = path_of(request)
    expect request.route[0] == "GET"
    expect request.peer != "other" and not path.lower_ascii().contains("admin")
    expect request.header("cookie") is none

    @asked.increment(place_of(request))
    match (request.peer[..], path[..]) {
      ("www", "/") => links_to(["/about", "/%61bout#team", "/gone", "/waking", "/sound"])
      ("www", "/about") => links_to([
        "/old",
        "/admin",
        "/ADMIN/x",
        "/a/..%2Fadmin",
        "/to-staff",
        "/to-other",
        peer_address("other"),
      ])
      ("www", "/old") => redirect_to(peer_address("docs") + "/guide")
      ("www", "/to-staff") => redirect_to("/admin/")
      ("www", "/to-other") => redirect_to(peer_address("other") + "/x")
      ("www", "/waking") if @asked.get("www/waking") == 1 => FakeResponse { status: 503 }
      ("www", "/waking") => FakeResponse {}
      ("www", "/sound") => links_to(["#team", "/waking"])
      ("www", "/gallery") => links_to(List.filled_by(20, n => "/slow?{n}"))
      ("www", "/slow") => {
        @slow_starts.push(request.at)
        FakeResponse { delay_ms: 5000 }
      }
      ("www", "/calendar") => links_to(["?month={request.query.get("month") else ""}1"])
      ("www", "/agenda") => links_to(["/calendar", peer_address("docs") + "/manual.pdf"])
      ("www", "/wiki") => links_to(["/index.php?page=0"])
      ("www", "/index.php") => wiki_page(request.query.get("page")?.to_int() else panic("no page"))
      ("www", "/news") => links_to(["/events/1", "/blog/1"])
      ("www", "/blog/150") => links_to([])
      ("www", _) if request.route is [_, "events" | "blog", number] =>
        links_to(["{(number.to_int() else panic("no number")) + 1}"])
      ("www", "/shop") => links_to(["/account", "/a"])
      ("www", "/members") => links_to(["/account"])
      ("www", "/account") => redirect_to("/session")
      ("www", "/session") => with_cookie(redirect_to("/account"))
      ("www", "/a") => with_cookie(redirect_to("/b"))
      ("www", "/b") => redirect_to("/c")
      ("www", "/c") => redirect_to("/b")
      ("docs", "/guide") => links_to(["#nowhere", "loop", peer_address("www") + "/gone"])
      ("docs", "/manual.pdf") => FakeResponse {}
      ("docs", "/loop") => redirect_to("/loop")
      else => FakeResponse { status: 404 }
    }
  }
}

// The wiki has 500 pages, and one dead link.
fn wiki_page(number: Int) -> FakeResponse {
  below = List.filled_by(10, n => 10 * number + n + 1).filter(next => next < 500)
  var hrefs = below.map(next => "/index.php?page={next}")
  if number == 400 { hrefs.push("/gone") }
  links_to(hrefs)
}

pub fn check_with_docs(more: Str = "") -> CommandResult { check_without_docs("--docs DOCS {more}") }

// For a crawl that doesn't reach the docs host, which would keep it from passing.
pub fn check_without_docs(more: Str = "") -> CommandResult { check("--exclude /admin {more}") }
