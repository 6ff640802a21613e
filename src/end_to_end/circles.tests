// Circles of redirects, with and without cookies.
import server/scenarios { FakeResponse, PeerRequest, Peers }
import ../main { start_and_check, with_hosts }
import ./fake_hosts { links_to, redirect_to, with_cookie }
import ./sample_site { SampleHosts, check_without_docs }
import ./model

with scenarios
with Peers = SampleHosts {}

test "a circle that sets a cookie is unsure, and one that doesn't is a loop" {
  with_hosts(() => {
    run = check_without_docs("--home /shop")
    expect run.exit_code == 1 and Peers.asked.values().sum() == 6
    expect run.stdout == """
      REDIRECT LOOPS (1)

      http://www/b
        It redirects in a circle: http://www/b > /c > /b
        on http://www/shop
          the home page
          redirected from http://www/a

      UNSURE (1)

      http://www/account
        It redirects in a circle that sets a cookie, so a browser may get through with the cookie: http://www/account > /session > /account
        on http://www/shop
          the home page

      Crawled 1 page and checked 6 addresses: 0 dead links, 0 missing anchors, 1 redirect loop, 1 unsure.

      """
  })
}

test "a circle that sets a cookie doesn't make a site broken" {
  with_hosts(() => {
    expect check_without_docs("--home {each("/members", "/account")}").exit_code == 3
  })
}

// Home links to /0. Each /N redirects to the next, and the last back to /`entry`.
shared type CircleHost { sets_cookie: List<Bool> = [], entry: Int = 0 }

CircleHost is Peers {
  fn respond(edit self, request: PeerRequest) -> FakeResponse {
    expect request.header("cookie") is none
    step = request.route.get(1)?.to_int() else return links_to(["/0"])
    response = redirect_to("/{if step + 1 < @sets_cookie.size { step + 1 } else { @entry }}")
    if @sets_cookie[step] { with_cookie(response) } else { response }
  }
}

test "a circle is always reported, and is unsure just if one of its own redirects sets a cookie" {
  size = each(1..=4)
  entry = each(0..size)
  sets_cookie = List.filled_by(size, _ => each(false, true))
  run = with Peers = CircleHost { sets_cookie, entry } { start_and_check() }

  (section, exit_code) = if sets_cookie[entry..].has(true) {
    ("UNSURE", 3)
  } else {
    ("REDIRECT", 1)
  }

  expect model.failures_in(run.stdout).map(line => "{line.cut_text(" on ").0}")
    == ["{section} http://www/{entry}"]
  expect run.exit_code == exit_code
}
