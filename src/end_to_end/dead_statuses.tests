// The statuses that --dead names, and the refusals that only mean busy.
import server/scenarios {
  Behavior, CommandResult, FakeResponse, Peers, run_command, set_peer_behavior,
}
import ../main { host, refusal, with_hosts }
import ./fake_hosts { check_listed, check_listed_with_aliases, links_to, redirect_to }
import ./sample_site { SampleHosts, check_with_docs }

with scenarios
with Peers = SampleHosts {}

const forbidden = FakeResponse { status: 403 }

test "a file store's 403 is unsure, or dead if it's named, also where a redirect leads to it" {
  setup = "https://docs.example.com/setup"
  responses: [(Str, FakeResponse)] = [
    ("www/", links_to(["/a", "/old", setup])),
    ("www/a", links_to(["{setup}#linux"])),
    ("www/old", redirect_to(setup)),
    ("docs/setup", forbidden),
  ]

  (plain, asked) = check_listed_with_aliases(responses)
  expect plain.exit_code == 3 and asked == ["docs/setup", "www/", "www/a", "www/old"]
  expect plain.stdout.ends_with("0 dead links, 0 missing anchors, 0 redirect loops, 1 unsure.\n")

  stdout = """
    DEAD LINKS (1)

    http://docs/setup
      The server answered 403.
      on http://www/
        the home page
        redirected from http://www/old
      on http://www/a
        1 click: http://www/ > /a

    Crawled 2 pages and checked 4 addresses: 1 dead link, 0 missing anchors, 0 redirect loops, 0 unsure.

    """
  expect check_listed_with_aliases(responses, "--dead 403")
    == (CommandResult { exit_code: 1, stdout }, asked)
}

fn check_four_refusals(options: Str) -> Text {
  (run, asked) = check_listed_with_aliases(
    [
      ("www/", links_to(["/a", "/b", "/c", "/d"])),
      ("www/a", forbidden),
      ("www/b", FakeResponse { status: 400 }),
      ("www/c", FakeResponse { status: 404 }),
      ("www/d", FakeResponse { status: 451 }),
    ],
    options,
  )
  expect run.exit_code == 1 and asked.size == 5
  run.stdout
}

test "each status that --dead names is dead beside 404, and the rest stay unsure" {
  (options, listed) = each(
    ("", "DEAD LINKS (1) /c UNSURE (3) /a /b /d"),
    ("--dead 403", "DEAD LINKS (2) /a /c UNSURE (2) /b /d"),
    ("--dead 403 --dead 400", "DEAD LINKS (3) /a /b /c UNSURE (1) /d"),
  )
  expect headings_in(check_four_refusals(options)) == listed
}

fn headings_in(report: Str) -> Text {
  headings = report.lines().filter(line => line.starts_with("http") or line.ends_with(")"))
  headings.join(" ").replace("http://www", "")
}

test "a refusal with Retry-After is tried again, and is never dead, unless it's a 404" {
  limited = FakeResponse { status: 403, headers: [("Retry-After", "1")] }
  (options, listed) = each(
    ("--dead 403", "DEAD LINKS (2) /c /d UNSURE (1) /b"),
    ("", "DEAD LINKS (1) /d UNSURE (2) /b /c"),
  )
  (run, asked) = check_listed(
    [
      ("www/", links_to(["/a", "/b", "/c", "/d"])),
      ("www/a", limited),
      ("www/a", links_to([])),
      ("www/b", limited),
      ("www/c", forbidden),
      ("www/d", FakeResponse { ..limited, status: 404 }),
    ],
    options,
  )
  expect headings_in(run.stdout) == listed and run.exit_code == 1 and asked.size == 8
  expect run.stdout.contains("/b\n  The server answered 403, so it may only be busy.\n")
}

test "a 401 or a 403 with Retry-After is unsure for its own reason, though --dead names it" {
  (run, asked) = check_listed(
    [
      ("www/", links_to(["/a", "/b"])),
      ("www/a", FakeResponse { status: 403, headers: [("Retry-After", "3600")] }),
      ("www/b", FakeResponse { status: 401, headers: [("Retry-After", "1")] }),
    ],
    "--dead 403 --dead 401",
  )
  expect run.exit_code == 3 and asked.size == 3 and headings_in(run.stdout) == "UNSURE (2) /a /b"
  expect run.stdout.contains("/a\n  The server answered 403, so it may only be busy.\n")
  expect run.stdout.contains(
    "/b\n  The server answered 401. No login was given for this host: see --site-user.\n"
  )
}

test "a status that --dead names is dead though its body stalls" {
  with_hosts(() => {
    set_peer_behavior("docs", Behavior { response: :status(403), body: "<p>", send_duration: 1h })
    expect headings_in(check_with_docs("--home /about --dead 403").stdout)
      == "DEAD LINKS (1) http://docs/guide"
  })
}

test "naming 404 or 410 as dead, or a status twice, changes nothing" {
  (options, more) =
    each(("", "--dead 404"), ("", "--dead 410"), ("--dead 403", "--dead 404 --dead 403"))
  expect check_four_refusals("{options} {more}") == check_four_refusals(options)
}

test "a place that's meant to be forbidden can be excluded" {
  (run, asked) = check_listed(
    [("www/", links_to(["/members/list"])), ("www/members/list", forbidden)],
    "--dead 403 --exclude /members",
  )
  expect run.exit_code == 0 and asked == ["www/"]
  expect run.stdout.starts_with("NOT CHECKED\n\n1 address that you excluded\n")
}

test "a home page that's excluded is refused, whatever is named as dead" {
  with_hosts(() => {
    dead = "--dead 403 --dead 404 --dead 403"
    expect refusal("--site example.com {dead} --home /members --exclude /members")
      .contains("excluded")
  })
}

test "the home page may be the one dead link" {
  status = each(401, 403)
  stdout = """
    DEAD LINKS (1)

    http://www/
      The server answered {status}.
      It's the home page.

    Crawled 0 pages and checked 1 address: 1 dead link, 0 missing anchors, 0 redirect loops, 0 unsure.

    """
  expect check_listed([("www/", FakeResponse { status })], "--dead {status}")
    == (CommandResult { exit_code: 1, stdout }, ["www/"])
}

test "a --dead that isn't one error status in three digits is refused, and quoted" {
  with_hosts(() => {
    wrong = each(
      "200",
      "301",
      "399",
      "600",
      "403,400",
      "403 400",
      "400-404",
      "4xx",
      "40*",
      "0403",
      "+403",
      "-403",
      " 403",
      "40",
      "65939",
      "４０３",
      "forbidden",
      "",
    )
    message = refusal("--site {host("www")} --http {each("", "--dead 403")} --dead '{wrong}'")
    expect message.contains("\"{wrong}\"")
  })
}

test "a status that may only mean busy can't be named as dead" {
  with_hosts(() => {
    busy = each(408, 425, 429, 500, 503, 599)
    message = refusal("--site {host("www")} --http --dead {busy}")
    expect message.contains("\"{busy}\"") and message.contains("busy")
  })
}

test "--help lists --dead" {
  with_hosts(() => {
    expect run_command("--help").stdout.contains("\n  --dead STATUS ")
  })
}
