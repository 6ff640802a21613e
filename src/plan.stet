// Turns the options into the hosts, logins and places that a run needs, or says why it can't.
import cli
import settings
import ./address { Address, Scheme }
import ./answer { DeadStatus }
import ./crawl { Limits, Positive }
import ./fetch { Fetcher }
import ./hosts { Alias, Host, HostNames }
import ./login { Login, quote_without_login }
import ./options { Options }
import ./scope { Place, Scope }

// The first four fields are for the crawl, and the rest for its report. `required_docs` is the docs
// host, if it has to get a request.
pub data Plan {
  home: Address,
  limits: Limits,
  fetcher: Fetcher,
  jobs: Positive,
  required_docs: Host?,
  endless: List<Place>,
  is_signed_in: Bool,
}

// Why no crawl could be made. An option's value is only put in it by `quote_without_login`.
pub data CannotStart { message: Text }

// A host that an option names. `origins` are the same host as the HTTP client takes it.
data GivenHost { written: cli.Setting, host: Host, origins: List<Url> }

// If several options are wrong, the order here decides which is refused.
pub fn Plan.new(options: Options) -> Plan {
  site = read_host(options.site)
  docs = options.docs.map(written => read_host(written))
  hosts = with_aliases(options, HostNames(site.host, docs?.host, scheme_for(options)))
  exclusions = read_places(options.exclude, hosts, "--exclude", place => "exclude {place}")
  logins = read_logins(options, site, if hosts.separate_docs() is none { none } else { docs })
  dead = options.dead.map(written => read_dead_status(written))
  endless = read_places(options.endless, hosts, "--endless", place => "take {place} as endless")
  home = read_home(options.home, site, hosts.scheme)

  scope = Scope { hosts, exclusions }
  origins = site.origins + (docs?.origins else [])
  Plan {
    home,
    limits: Limits { max_series: options.max_series, max_addresses: options.max_addresses },
    fetcher: Fetcher {
      scope,
      origins,
      logins,
      dead,
      timeout: options.timeout,
      tries: options.tries,
    },
    jobs: options.jobs,
    required_docs: scope.required_docs(),
    endless,
    is_signed_in: not logins.is_empty(),
  }
}

fn scheme_for(options: Options) -> Scheme {
  if options.http { :http } else { :https }
}

// An alias is never asked, but is read here too, so that it's written just as --site is.
fn read_host(written: cli.Setting) -> GivenHost {
  origins = settings.parse_hosts(written.setting()) else fail not_a_host(written)
  host = Host.parse(written.text()) else fail not_a_host(written)
  GivenHost { written, host, origins }
}

fn not_a_host(written: cli.Setting) -> CannotStart {
  CannotStart {
    message: "{quote_without_login(written.text())} isn't a host. Write one such as example.com or localhost:8000, with no scheme or path",
  }
}

fn needs_separate_docs(option: Str) -> CannotStart {
  CannotStart { message: "{option} needs --docs to name a host other than the site's" }
}

fn with_aliases(options: Options, take hosts: HostNames) -> HostNames {
  for written in options.site_alias { add_alias(edit hosts, written, hosts.site) }
  for written in options.docs_alias {
    docs = hosts.separate_docs() else fail needs_separate_docs("--docs-alias")
    add_alias(edit hosts, written, docs)
  }

  hosts
}

fn add_alias(edit hosts: HostNames, written: cli.Setting, host: Host) {
  proved require hosts.permitted().has(host)

  name = read_host(written).host
  hosts.add(Alias { name, host }) catch e {
    fail CannotStart {
      message: "can't take {quote_without_login(written.text())} as an alias: {e.message}",
    }
  }
}

// `action` says what `option` would do with a place, for the message that refuses one.
fn read_places(
  places: [Text],
  hosts: HostNames,
  option: Str,
  action: fn(Str) -> Text,
) -> List<Place> {
  places.map(written => Place.parse(written, hosts) catch e {
    fail CannotStart {
      message: "can't {action(quote_without_login(written))}: {e.message(option)}",
    }
  })
}

fn read_logins(options: Options, site: GivenHost, separate_docs: GivenHost?) -> List<Login> {
  var logins = List<Login>()
  if options.site_user is some(user) {
    if options.http and not login.is_loopback(site.host.name) {
      fail CannotStart {
        message: "--site-user can't be used with --http, since by plain http a login only goes to localhost or a loopback address",
      }
    }

    logins.push(read_login(site, user, "--site-user", "LINKCHECK_SITE_PASSWORD"))
  }

  if options.docs_user is some(user) {
    docs = separate_docs else fail needs_separate_docs("--docs-user")
    logins.push(read_login(docs, user, "--docs-user", "LINKCHECK_DOCS_PASSWORD"))
  }

  logins
}

fn read_login(given: GivenHost, user: Str, option: Str, variable: Literal) -> Login {
  Login(given.host, given.written.setting(), user, variable) catch e {
    fail CannotStart { message: "can't sign in with {option}: {e.reason}" }
  }
}

fn read_dead_status(written: Str) -> DeadStatus {
  if written.size == 3
      and written.parse_digits(10) is some(number)
      and DeadStatus.of(number) is some(status) {
    return status
  }

  fail CannotStart {
    message: "can't take {quote_without_login(written)} as dead: each --dead takes one status from 400 to 499, such as 403. Those that may only mean busy (408, 425, 429 and 5xx) are always unsure",
  }
}

fn read_home(path: Str, site: GivenHost, scheme: Scheme) -> Address {
  if not path.starts_with("/") { fail CannotStart { message: "--home has to begin with /" } }

  home =
    address.parse("{scheme.name}://{site.written.text()}{path}") else fail not_a_host(site.written)

  // It's no link that a browser would send, so a bare % can only mean itself.
  home.with_percents_escaped()
}
