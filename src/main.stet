// Joins the options to the crawl, the crawl to the network, and the report to standard output.
import cli
import client
import io
import sockets
import system
import tasks
import web
import ./address { Address, Link }
import ./answer { Answer }
import ./crawl { Crawl, Limits }
import ./fetch { Fetcher }
import ./findings
import ./login { quote_without_login }
import ./options { Options, report_error }
import ./plan { CannotStart, Plan }
import ./redirects
import ./report

// No request is made but through the function that checks the scope.
claim never uses network except [Fetcher.fetch]

// Nothing is fetched but by the function that notes what has been asked for.
claim before Fetcher.fetch(_, _) inside Crawl.ask_batch { true }

fn main() -> u8 {
  options = cli.read<Options>("linkcheck", reject_repeats: true) catch e { return report_error(e) }

  // A signal stops the requests, and what was found by then is still reported.
  (exit_code, received) = sockets.until_signal([:int, :term], 1m, () => {
    check_and_report(options) catch e {
      io.report(2, "linkcheck: {system.unquoted_line(e.message)}")
    }
  })

  if received is some(signal) { Signals.exit_with_signal(signal) }
  exit_code
}

fn check_and_report(options: Options) -> u8 {
  plan = Plan(options)

  // Only the report is given the endless places, so that they can't change what's asked or found.
  crawled = crawl_site(plan.home, plan.limits, plan.fetcher, plan.jobs)
  refuse_empty_crawl(crawled, options.home)

  found = findings.gather(crawled, plan.required_docs)
  report.write(crawled, found, plan.endless, plan.is_signed_in, line => Console.print(line))
  report.outcome(crawled, found, plan.endless).exit_code
}

fn crawl_site(home: Address, limits: Limits, fetcher: Fetcher, jobs: Int) -> Crawl {
  // Each answer is recorded for the address that gave it.
  claim before Crawl.record(_, asked, found) { was_fetched(asked, found) }

  // The report says why a call failed, so the client needn't log it.
  with web.Http = client.new_pool(quiet: true) {
    crawl.run(home, limits, batch => fetch_all(fetcher, batch, jobs))
  }
}

// A request that was interrupted says nothing about its server, so it has no answer.
fn fetch_all(fetcher: Fetcher, targets: [Address], jobs: Int) -> List<Answer?> {
  claim result.size == targets.size, Fetcher.fetch.calls.size <= targets.size
  claim before Fetcher.fetch(_, target) { targets.has(target) }
  claim every at in 0..targets.size {
    if result[at] is some(found) { was_fetched(targets[at], found) }
  }

  tasks.map(targets, max_tasks: jobs, target => {
    found = fetcher.fetch(target)
    if tasks.is_canceled() and found is :unsure(_) { none } else { some(found) }
  })
}

spec fn was_fetched(asked: Address, found: Answer) -> Bool {
  any Fetcher.fetch(_, target) returned given { target == asked and identical(given, found) }
}

// A crawl with no page to start from would find nothing wrong, and mustn't pass for a sound site.
fn refuse_empty_crawl(crawled: Crawl, written_home: Str) {
  :arrives(end) = redirects.follow(crawled.answers, Link { address: crawled.home }) else return
  problem = match crawled.answers.get(end.address) {
    some(:barred(:other_host)) => "isn't on a permitted host"
    some(:barred(:excluded)) => "is excluded"
    some(:file) => "isn't HTML"
    else => return
  }

  shown = if written_home.has('@') { quote_without_login(written_home) } else { end.address.text() }
  fail CannotStart { message: "the home page is {shown}, which {problem}" }
}
