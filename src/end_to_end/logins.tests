// Signing in to each host, and keeping its password from the other and from the report.
import codec
import server/scenarios { CommandResult, FakeResponse, PeerRequest, Peers, peer_address }
import ../main { host, refusal, start_and_check, with_hosts }
import ./fake_hosts { ann, bob, links_to, passwords, place_of, redirect_to }
import ./sample_site { SampleHosts }

with scenarios
with Peers = SampleHosts {}

fn basic(login: Str) -> Text { "Basic {codec.base64(login)}" }

// `logins` has the one that each host wants, if any. `seen` has each request, with the login that
// it carried.
shared type GuardedHosts { logins: Map<Text, Text> = Map(), seen: List<(Text, Text?)> = [] }

GuardedHosts is Peers {
  fn respond(edit self, request: PeerRequest) -> FakeResponse {
    place = place_of(request)
    @seen.push((place, request.header("authorization")))
    if @logins.get(request.peer) is some(wanted)
        and request.header("authorization") != basic(wanted) {
      return FakeResponse { status: 401, headers: [("www-authenticate", "Basic")] }
    }

    match place[..] {
      "www/" => links_to(["/a", "/manual"])
      "www/notes" => links_to(["https://{ann}@www.example.com:99999/"])
      "www/manual" => redirect_to(peer_address("docs") + "/guide")
      "www/a" | "docs/guide" => links_to([])
      else => FakeResponse { status: 404 }
    }
  }
}

// The site only lets ann in. Returns the run, and the requests in sorted order.
fn check_guarded(
  variables: Str,
  options: Str,
  docs_login: Str? = none,
) -> (CommandResult, List<(Text, Text?)>) {
  var guarded = GuardedHosts {}
  guarded.logins["www"] = ann
  if docs_login is some(wanted) { guarded.logins["docs"] = wanted }
  run = with Peers = edit guarded { start_and_check("--docs DOCS {options}", variables) }
  expect not "{run.stdout}{run.stderr}".contains("wörd")
  (run, guarded.seen.sorted_by(request => request.0[..]))
}

fn signed_in_requests(docs_login: Text?) -> List<(Text, Text?)> {
  [
    ("docs/guide", docs_login),
    ("www/", basic(ann)),
    ("www/a", basic(ann)),
    ("www/manual", basic(ann)),
  ]
}

test "each request to the site carries its login, and the docs host gets none" {
  (run, seen) = check_guarded(passwords, "--site-user ann")
  expect run.exit_code == 0 and seen == signed_in_requests(none)
}

test "each host gets its own login, though only their ports differ" {
  (run, seen) = check_guarded(passwords, "--site-user ann --docs-user bob", bob)
  expect run.exit_code == 0 and seen == signed_in_requests(basic(bob))
}

test "a wrong password is tried once, and said to be refused" {
  (run, seen) = check_guarded("LINKCHECK_SITE_PASSWORD=wörd", "--site-user ann")
  expect run.exit_code == 3 and seen == [("www/", basic("ann:wörd"))]
  expect run.stdout.contains("\n  The server answered 401. The login was refused.\n")
}

test "with no login, a 401 names the site's option" {
  (run, seen) = check_guarded(passwords, "")
  expect run.exit_code == 3 and seen == [("www/", none)]
  expect run.stdout.contains("401. No login was given for this host: see --site-user.\n")
}

test "a 401 from the docs host names its own option" {
  (run, seen) = check_guarded(passwords, "--site-user ann", bob)
  expect run.exit_code == 3 and seen == signed_in_requests(none)
  expect run.stdout.starts_with("""
    UNSURE (1)

    http://docs/guide
      The server answered 401. No login was given for this host: see --docs-user.
      on http://www/
        the home page
        redirected from http://www/manual

    """)
}

test "a password that the site writes into a link isn't shown" {
  run = check_guarded(passwords, "--site-user ann --home /notes").0
  expect run.exit_code == 3 and run.stdout.contains(`"...@www.example.com:99999/"`)
}

test "a password is ignored without its option, even if it couldn't be sent" {
  variables = "LINKCHECK_SITE_PASSWORD='p:ss wörd' LINKCHECK_DOCS_PASSWORD='{each("", "a\nb")}'"
  expect check_guarded(variables, "--site-user ann").0.exit_code == 0
}

test "a password that's unset, empty or can't be sent is refused, and isn't shown" {
  with_hosts(() => {
    (option, variable) =
      each(("--site-user", "LINKCHECK_SITE_PASSWORD"), ("--docs-user", "LINKCHECK_DOCS_PASSWORD"))
    setting =
      each("", "{variable}=", "{variable}='secret\n'", "{variable}=secret{"x".repeat(16_384)}")
    message = refusal("{setting} --site staging.example.com --docs {host("docs")} {option} ann")
    expect message.contains(variable) and not message.contains("secret")
  })
}

test "a user name that can't be sent is refused, and isn't shown" {
  with_hosts(() => {
    option = each("--site-user", "--docs-user")
    user = each("", "ann:secret", "ann\tsecret")
    message = refusal("{passwords} --site {host("www")} --docs {host("docs")} {option} '{user}'")
    expect message.contains(option) and not message.contains("secret")
  })
}

test "--site-user is refused with --http, unless the site is on this machine" {
  with_hosts(() => {
    site = each("staging.example.com", "10.0.0.1:8000", "localhost.example.com")
    expect refusal("{passwords} --site {site} --http --site-user ann").contains("--site-user")
  })
}
