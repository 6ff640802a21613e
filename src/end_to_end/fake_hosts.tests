// What the fake hosts are built from, and hosts that give just the responses that a test lists.
import server/scenarios { CommandResult, FakeResponse, PeerRequest, Peers }
import ../main { start_and_check }

// A page with these links, and the anchor #team.
pub fn links_to(hrefs: [Text]) -> FakeResponse {
  html_page(hrefs.map(href => "<a href='{href}'>").join("") + "<p id=team>")
}

pub fn redirect_to(location: Str) -> FakeResponse {
  FakeResponse { status: 302, headers: [("location", location)] }
}

pub fn with_cookie(response: FakeResponse) -> FakeResponse {
  FakeResponse { ..response, headers: response.headers + [("Set-Cookie", "id=1")] }
}

pub fn html_page(body: Str) -> FakeResponse {
  FakeResponse { headers: [("content-type", "text/html")], body }
}

// The host's name and the path, as in www/about. A fake host isn't told of a closing slash.
pub fn place_of(request: PeerRequest) -> Text { request.peer + path_of(request) }

pub fn path_of(request: PeerRequest) -> Text { "/" + request.route[1..].join("/") }

// Serves the responses that it's given, by host and path, and a 404 for any other. Those for one
// place are given in turn, and the last from then on.
shared type ListedHosts { responses: List<(Text, FakeResponse)> = [], asked: List<Text> = [] }

ListedHosts is Peers {
  fn respond(edit self, request: PeerRequest) -> FakeResponse {
    place = place_of(request)
    @asked.push(place)
    own = @responses.filter(listed => listed.0 == place)
    own.first_items(@asked.count(it => it == place)).last()?.1 else FakeResponse { status: 404 }
  }
}

// Checks hosts that give these responses. Returns the run, and what was asked for in sorted order.
pub fn check_listed(
  responses: [(Str, FakeResponse)],
  options: Str = "",
  variables: Str = "",
) -> (CommandResult, List<Text>) {
  var listed = ListedHosts { responses: responses.map(((place, given)) => ("{place}", given)) }
  run = with Peers = edit listed { start_and_check(options, variables) }
  (run, listed.asked.sorted())
}

pub const site_aliases = "--site-alias www.example.com --site-alias example.com"
pub const aliases = "{site_aliases} --docs-alias docs.example.com"

// Also names the docs host, and gives both hosts their aliases.
pub fn check_listed_with_aliases(
  responses: [(Str, FakeResponse)],
  more: Str = "",
) -> (CommandResult, List<Text>) {
  check_listed(responses, "--docs DOCS {aliases} {more}")
}

// Two logins, and the variables that give their passwords to the site and the docs host.
pub const ann = "ann:p:ss wörd"
pub const bob = "bob:other"
pub const passwords = "LINKCHECK_SITE_PASSWORD='p:ss wörd' LINKCHECK_DOCS_PASSWORD=other"
