// Series that may go on forever, the limits that end them, and the places that --endless names.
import server/scenarios { CommandResult, Peers }
import ../main { host, with_hosts }
import ./sample_site { SampleHosts, check_with_docs, check_without_docs }

with scenarios
with Peers = SampleHosts {}

test "--max-series and --max-addresses each end a calendar" {
  with_hosts(() => {
    (option, requests, gap) = each(
      ("--max-series 3", 6, "the links on 1 page like http://www/calendar?*"),
      ("--max-addresses 4", 4, "1 address and all beyond, because the crawl reached"),
    )
    run = check_without_docs("--home /calendar {option}")
    expect run.exit_code == 3 and run.stdout.starts_with("NOT CHECKED\n\n{gap}")
    expect Peers.asked.get("www/calendar") == requests
  })
}

test "a wiki that's cut off as a series doesn't pass" {
  with_hosts(() => {
    run = check_without_docs("--home /wiki")
    expect run.stdout.starts_with(
      "NOT CHECKED\n\nthe links on 399 pages like http://www/index.php?*"
    )
    expect Peers.asked.values().sum() == 501
    expect run.exit_code == 3
  })
}

test "a wiki that's named as endless passes, after the same requests" {
  with_hosts(() => {
    run = check_without_docs("--home /wiki --endless /index.php")
    expect run.stdout.contains("the links on 399 pages like http://www/index.php?*, as expected")
    expect run.exit_code == 0 and Peers.asked.values().sum() == 501
  })
}

test "a dead link at an endless place counts as usual" {
  with_hosts(() => {
    run = check_without_docs("--home /wiki --max-series 500 --endless /index.php")
    expect run.exit_code == 1 and run.stdout.starts_with("DEAD LINKS (1)\n\nhttp://www/gone\n")
    expect run.stdout.contains("  on http://www/index.php?page=400\n    4 clicks: ")
  })
}

test "an endless calendar doesn't excuse a long blog" {
  with_hosts(() => {
    run = check_without_docs("--home /news --endless /events")
    expect run.exit_code == 3
    expect run.stdout.contains("on 1 page like http://www/events/*, as expected")
    expect run.stdout.contains(
      "on 1 page like http://www/blog/*, which may go on forever, keep the"
    )
  })
}

test "a site whose blog is crawled to its end passes just if its calendar is named as endless" {
  with_hosts(() => {
    (place, exit_code) = each(("/events", 0), ("/event", 3))
    run = check_without_docs("--home /news --endless {place} --max-series 200")
    expect run.exit_code == exit_code
    expect run.stdout.contains("Crawled 352 pages and checked 353 addresses")
  })
}

test "a wrong endless place is refused in its own words" {
  with_hosts(() => {
    place = each("/events/*", "/events,/blog", "other.example/events", "events")
    run = check_with_docs("--endless '{place}'")
    expect run.exit_code == 2 and run.stdout == "" and Peers.asked.is_empty()
    expect run.stderr.contains("\"{place}\"") and not run.stderr.contains("exclu")
  })
}

test "an exclusion holds at an endless place" {
  with_hosts(() => {
    run = check_with_docs(
      "--home /events --exclude /events --endless /events --endless {host("www")}/blog"
    )
    expect run == CommandResult {
      exit_code: 2,
      stderr: "linkcheck: the home page is http://www/events, which is excluded\n",
    }

    expect Peers.asked.is_empty()
  })
}
