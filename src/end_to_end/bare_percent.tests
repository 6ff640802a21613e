// Paths with a % that begins no escape.
import server/scenarios { FakeResponse, Peers }
import ../main { refusal, with_hosts }
import ./fake_hosts { check_listed, html_page, links_to, passwords, redirect_to, site_aliases }
import ./sample_site { SampleHosts }

with scenarios
with Peers = SampleHosts {}

test "a link with a bare % is unsure, and nothing is asked for in its place" {
  (run, asked) = check_listed(
    [
      (
        "www/",
        links_to(["/50% off.pdf", "/50%25%20off.pdf", "/old/5%", "https://other.example/5%"]),
      ),
      ("www/50% off.pdf", FakeResponse {}),
    ],
    "--exclude /old",
  )
  expect run.exit_code == 3 and asked.size == 2
  expect run.stdout == """
    UNSURE (1)

    "/50% off.pdf"
      Its path has a % without two hex digits after it, which some servers refuse, so nothing was asked. Write %25 for that %, in the link, its <base> or its redirect.
      on http://www/
        the home page

    NOT CHECKED

    1 address that you excluded
    1 address at other.example, which isn't a permitted host

    Crawled 1 page and checked 2 addresses: 0 dead links, 0 missing anchors, 0 redirect loops, 1 unsure.

    """
}

test "an address with a bare % is listed once, with each way that it's written" {
  (run, asked) = check_listed(
    [
      ("www/", links_to(["/a/5%", "/a/b", "/to", "/a/5%25"])),
      ("www/a/b", links_to(["5%", "/a/5%"])),
      ("www/to", redirect_to("https://ann:secret@example.com/a/5%")),
      ("www/a/5%", FakeResponse {}),
    ],
    "{site_aliases} --site-user ann",
    passwords,
  )
  expect run.exit_code == 3
    and asked.size == 4
    and run.stdout.starts_with("UNSURE (1)\n\n\"/a/5%\"\n")
  expect run.stdout.contains("""
      also written as "5%"
      also written as "...@example.com/a/5%"
      on http://www/
        the home page
        redirected from http://www/to
      on http://www/a/b
        1 click: http://www/ > /a/b

    Crawled
    """)
}

test "two addresses with a bare % are listed apart, though they're written alike" {
  (run, asked) = check_listed([
    ("www/", links_to(["/a/", "/b/"])),
    ("www/a", links_to(["5%"])),
    ("www/b", links_to(["5%"])),
  ])
  expect run.exit_code == 3 and asked.size == 3 and run.stdout.starts_with("UNSURE (2)\n")
  expect run.stdout.lines().filter(line => line.contains(`"`) or line.starts_with("  on "))
    == [`"5%"`, "  on http://www/a/", `"5%"`, "  on http://www/b/"]
}

test "a bare % is quoted as the crawled pages write it, and then as the redirects do" {
  (run, _) = check_listed([
    ("www/", html_page("<a href=/far><a href=/near><a href=/a><link href=/uncrawled>")),
    ("www/far", redirect_to("/further")),
    ("www/further", redirect_to("/5%#further")),
    ("www/near", redirect_to("/5%#near")),
    ("www/a", links_to(["/5%#a"])),
    ("www/uncrawled", links_to(["/5%#uncrawled"])),
  ])
  expect run.stdout.lines().filter(line => line.contains(`"`))
    == [`"/5%#a"`, `  also written as "/5%#near"`, `  also written as "/5%#further"`]
}

test "a --home with a bare % is excluded by its escape" {
  with_hosts(() => {
    expect refusal("--site example.com --home /5% --exclude /5%25")
      .contains("https://example.com/5%25")
  })
}

test "a bare % in --home is asked for as %25" {
  (run, asked) = check_listed([("www/5%", links_to(["#team"]))], "--home /5%")
  expect run.exit_code == 0 and asked == ["www/5%"]
}

// Pieces of a name, among them the digits that would make an escape of an earlier %.
const name_pieces: List<Text> = ["%", "%", "%25", "%32", "%e9", "2", "f", "g", " ", "é"]

type NamePiece = Int where 0 <= it < name_pieces.size
type Spot = path | folder | query | fragment
type Way = link | picture | base | redirect
type Whose = own | alias | excluded | other

fn has_only_whole_escapes(name: Str) -> Bool {
  name.split('%')
    .list()[1..]
    .all(rest => rest.size >= 2 and rest.bytes[..2].parse_digits(16) is not none)
}

// The address is a 404, so it's dead if it's asked for in any spelling.
test "an address is asked for just if a browser's request for it has a sound path" (
  pieces: [NamePiece; 3],
  spot: Spot,
  way: Way,
  whose: Whose,
) {
  name = pieces.map(piece => name_pieces[piece]).join("")
  start = match whose {
    :own => "/a"
    :alias => "https://example.com/a"
    :excluded => "/old/a"
    :other => "https://other.example/a"
  }

  written = start + match spot {
    :path => name
    :folder => "{name}/b"
    :query => "?{name}"
    :fragment => "#{name}"
  }

  home = match way {
    :link => "<a href='{written}'>"
    :picture => "<img src='{written}'>"
    :base => "<base href='{written}'><a href='?c'>"
    :redirect => "<a href=/to>"
  }

  (run, asked) = check_listed(
    [("www/", html_page(home)), ("www/to", redirect_to(written))],
    "{site_aliases} --exclude /old",
  )
  (exit_code, requests, said) = match whose {
    :excluded => (0, 0, "1 address that you excluded")
    :other => (0, 0, "1 address at other.example")
    _ if spot is :query | :fragment or has_only_whole_escapes(name) => (1, 1, "DEAD LINKS (1)")
    else => (3, 0, "UNSURE (1)\n\n\"{if way == :base { "?c" } else { written.trim() }}")
  }

  expect run.exit_code == exit_code and run.stdout.contains(said)
  expect asked.count(place => place is not "www/" | "www/to") == requests
}
