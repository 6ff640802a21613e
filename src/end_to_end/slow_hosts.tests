// Hosts that are slow, busy or down, which leave a link unsure.
import server/scenarios { Behavior, PeerResponse, Peers, set_peer, set_peer_behavior }
import ../main { with_hosts }
import ./sample_site { SampleHosts, check_with_docs, check_without_docs }

with scenarios
with Peers = SampleHosts {}

test "a page that's briefly unavailable passes, or is unsure if it's asked just once" {
  with_hosts(() => {
    tries = each(1, 2)
    run = check_without_docs("--home /sound --tries {tries}")
    expect run.exit_code == if tries == 1 { 3 } else { 0 }
    expect run.stdout.starts_with("UNSURE (1)\n\nhttp://www/waking\n") == (tries == 1)
  })
}

test "a host that's down, slow or busy is unsure" {
  with_hosts(() => {
    set_peer("docs", each(:down, :stall, :drop, :slow(16s), :status(429), :status(500)))
    run = check_with_docs("--home /about")
    expect run.exit_code == 3 and run.stdout.starts_with("UNSURE (1)\n\nhttp://docs/guide\n")
  })
}

test "--timeout says how long a request may take" {
  with_hosts(() => {
    (timeout, exit_code) = each(("4s", 3), ("6s", 0))
    expect check_without_docs("--home /gallery --timeout {timeout}").exit_code == exit_code
  })
}

test "a page that trickles in past the timeout is unsure" {
  with_hosts(() => {
    set_peer_behavior("docs", Behavior { send_duration: 1m })
    run = check_with_docs("--home /about")
    expect run.exit_code == 3 and run.stdout.starts_with("UNSURE (1)\n\nhttp://docs/guide\n")
  })
}

test "however a host is slow, the reason has --timeout and the time that it allowed" {
  with_hosts(() => {
    timeout = each("2s", "2.5s", "15s", "60s")
    response: PeerResponse = each(:ok, :status(302))
    set_peer_behavior(
      "docs",
      each(
        Behavior { response: :stall },
        Behavior { response, delay: 1h },
        Behavior {
          response,
          body: "<p>",
          headers: [("content-type", "text/html")],
          send_duration: 1h,
        },
      ),
    )
    reason = check_with_docs("--home /about --timeout {timeout}").stdout.lines()[3]
    expect reason.starts_with("  It ran out of time ")
      and reason.ends_with(": --timeout allows {timeout}.")
  })
}

test "whatever the network does, only what's really broken is blamed" {
  with_hosts(() => {
    run = simulate(only: [], () => {
      set_peer("www", :flaky(40))
      set_peer("docs", :flaky(40), optional: true)  // A run may not get that far.
      check_with_docs()
    })

    expect run.exit_code is 1 | 3

    definite = run.stdout.cut_text("UNSURE").0.lines().filter(line => line.starts_with("http"))
    expect definite.all(
      line => line is "http://www/gone" | "http://docs/guide#nowhere" | "http://docs/loop"
    )
    expect definite.size == 3 or run.stdout.contains("UNSURE")
  })
}
