// The command line, which joins the crawl to the network and the report to standard output.
import cli
import client
import io
import settings
import sockets
import system
import tasks
import web
import ./address { Address, Link, Scheme }
import ./answer { Answer, DeadStatus }
import ./crawl { Crawl, Limits }
import ./fetch { Fetcher }
import ./findings
import ./hosts { Alias, Host, HostNames }
import ./login { Login, quote_without_login }
import ./options { Options, report_error }
import ./redirects
import ./report
import ./scope { Place, Scope }

// No request is made but through the function that checks the scope.
claim never uses network except [Fetcher.fetch]

// Nothing is fetched but by the function that notes what has been asked for.
claim before Fetcher.fetch(_, _) inside Crawl.ask_batch { true }

// Why no crawl could be made. An option's value is only put in it by `quote_without_login`.
type CannotStart { message: Text }

fn main() -> u8 {
  options = cli.read<Options>("linkcheck", reject_repeats: true) catch e { return report_error(e) }

  // A signal stops the requests, and what was found by then is still reported.
  (exit_code, received) = sockets.until_signal([:int, :term], 1m, () => {
    check_and_report(options) catch e {
      io.report(2, "linkcheck: {system.unquoted_line(e.message)}")
    }
  })

  if received is some(signal) { Signals.exit_with_signal(signal) }
  exit_code
}

fn check_and_report(options: Options) -> u8 {
  fetcher = fetcher_for(options)
  endless = endless_places(options, fetcher.scope.hosts)

  // Only the report is given the endless places, so that they can't change what's asked or found.
  crawled = crawl_site(options, fetcher)
  found = findings.gather(crawled, fetcher.scope.required_docs())
  is_signed_in = not fetcher.logins.is_empty()
  report.write(crawled, found, endless, is_signed_in, line => Console.print(line))
  report.outcome(crawled, found, endless).exit_code
}

fn crawl_site(options: Options, fetcher: Fetcher) -> Crawl {
  // Each answer is recorded for the address that gave it.
  claim before Crawl.record(_, asked, found) { was_fetched(asked, found) }

  limits = Limits { max_series: options.max_series, max_addresses: options.max_addresses }
  home = home_address(options)

  // The report says why a call failed, so the client needn't log it.
  crawled = with web.Http = client.new_pool(quiet: true) {
    crawl.run(home, limits, batch => fetch_all(fetcher, batch, options.jobs))
  }

  refuse_empty_crawl(crawled, options.home)
  crawled
}

// A request that was interrupted says nothing about its server, so it has no answer.
fn fetch_all(fetcher: Fetcher, targets: [Address], jobs: Int) -> List<Answer?> {
  claim result.size == targets.size, Fetcher.fetch.calls.size <= targets.size
  claim before Fetcher.fetch(_, target) { targets.has(target) }
  claim every at in 0..targets.size {
    if result[at] is some(found) { was_fetched(targets[at], found) }
  }

  tasks.map(targets, max_tasks: jobs, target => {
    found = fetcher.fetch(target)
    if tasks.is_canceled() and found is :unsure(_) { none } else { some(found) }
  })
}

spec fn was_fetched(asked: Address, found: Answer) -> Bool {
  any Fetcher.fetch(_, target) returned given { target == asked and identical(given, found) }
}

fn fetcher_for(options: Options) -> Fetcher {
  site = host_of(options.site)
  var hosts = HostNames(site, options.docs.map(docs => host_of(docs)), scheme_for(options))
  var origins = origins_of(options.site)
  if options.docs is some(docs) { origins.append(origins_of(docs)) }

  for written in options.site_alias { add_alias(edit hosts, written, site) }
  for written in options.docs_alias {
    add_alias(edit hosts, written, separate_docs(hosts, "--docs-alias"))
  }

  exclusions = options.exclude.map(written => Place.parse(written, hosts) catch e {
    fail CannotStart {
      message: "can't exclude {quote_without_login(written)}: {e.message("--exclude")}",
    }
  })

  Fetcher {
    scope: Scope { hosts, exclusions },
    origins,
    logins: logins_for(options, hosts),
    dead: options.dead.map(written => dead_status(written)),
    timeout: options.timeout,
    tries: options.tries,
  }
}

fn add_alias(edit hosts: HostNames, written: cli.Setting, host: Host) {
  proved require hosts.permitted().has(host)

  name = host_of(written)
  hosts.add(Alias { name, host }) catch e {
    fail CannotStart {
      message: "can't take {quote_without_login(written.text())} as an alias: {e.message}",
    }
  }
}

fn logins_for(options: Options, hosts: HostNames) -> List<Login> {
  var logins = List<Login>()
  if options.site_user is some(user) {
    site = hosts.site
    if options.http and not login.is_loopback(site.name) {
      fail CannotStart {
        message: "--site-user can't be used with --http, since by plain http a login only goes to localhost or a loopback address",
      }
    }

    logins.push(Login(site, options.site.setting(), user, "LINKCHECK_SITE_PASSWORD") catch e {
      fail CannotStart { message: "can't sign in with --site-user: {e.reason}" }
    })
  }

  if options.docs_user is some(user) {
    host = separate_docs(hosts, "--docs-user")
    docs = options.docs else panic("there's a docs host")
    logins.push(Login(host, docs.setting(), user, "LINKCHECK_DOCS_PASSWORD") catch e {
      fail CannotStart { message: "can't sign in with --docs-user: {e.reason}" }
    })
  }

  logins
}

// `option` is one that's only for the docs host, which has to be told apart from the site.
fn separate_docs(hosts: HostNames, option: Str) -> Host {
  hosts.separate_docs()
    else fail CannotStart { message: "{option} needs --docs to name a host other than the site's" }
}

fn dead_status(written: Str) -> DeadStatus {
  if written.size == 3
      and written.parse_digits(10) is some(number)
      and DeadStatus.of(number) is some(status) {
    return status
  }

  fail CannotStart {
    message: "can't take {quote_without_login(written)} as dead: each --dead takes one status from 400 to 499, such as 403. Those that may only mean busy (408, 425, 429 and 5xx) are always unsure",
  }
}

fn endless_places(options: Options, hosts: HostNames) -> List<Place> {
  options.endless.map(written => Place.parse(written, hosts) catch e {
    fail CannotStart {
      message: "can't take {quote_without_login(written)} as endless: {e.message("--endless")}",
    }
  })
}

// The HTTP client has to take it for a host too, so that an alias is written just as --site is.
fn host_of(written: cli.Setting) -> Host {
  _ = origins_of(written)
  Host.parse(written.text()) else fail not_a_host(written.text())
}

fn origins_of(written: cli.Setting) -> List<Url> {
  settings.parse_hosts(written.setting()) else fail not_a_host(written.text())
}

fn not_a_host(written: Str) -> CannotStart {
  CannotStart {
    message: "{quote_without_login(written)} isn't a host. Write one such as example.com or localhost:8000, with no scheme or path",
  }
}

fn scheme_for(options: Options) -> Scheme {
  if options.http { :http } else { :https }
}

fn home_address(options: Options) -> Address {
  if not options.home.starts_with("/") {
    fail CannotStart { message: "--home has to begin with /" }
  }

  home = address.parse("{scheme_for(options).name}://{options.site.text()}{options.home}")
    else fail not_a_host(options.site.text())

  // It's no link that a browser would send, so a bare % can only mean itself.
  home.with_percents_escaped()
}

// A crawl with no page to start from would find nothing wrong, and mustn't pass for a sound site.
fn refuse_empty_crawl(crawled: Crawl, written_home: Str) {
  :arrives(end) = redirects.follow(crawled.answers, Link { address: crawled.home }) else return
  problem = match crawled.answers.get(end.address) {
    some(:barred(:other_host)) => "isn't on a permitted host"
    some(:barred(:excluded)) => "is excluded"
    some(:file) => "isn't HTML"
    else => return
  }

  shown = if written_home.has('@') { quote_without_login(written_home) } else { end.address.text() }
  fail CannotStart { message: "the home page is {shown}, which {problem}" }
}
