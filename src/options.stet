// The command line's options. Their comments are the text of --help.
import cli
import io
import system
import ./crawl
import ./fetch
import ./login

// Crawls a site and its documentation host, and reports the links that don't work.
pub data Options {
  site: cli.Setting,  // the site's host, such as example.com or localhost:8000
  docs: cli.Setting?,  // the documentation's host, which is crawled too
  site_alias: List<cli.Setting>,  // a name that the site will have once it's live
  docs_alias: List<cli.Setting>,  // a name that the documentation's host will have
  site_user: Text?,  // sign in to the site, with the password in LINKCHECK_SITE_PASSWORD
  docs_user: Text?,  // sign in to the docs host, with the password in LINKCHECK_DOCS_PASSWORD
  home: Text = "/",  // the path to start at
  http: Bool,  // start by http, and not https
  exclude: List<Text>,  // never request this /PATH, HOST or HOST/PATH, or what's below it
  dead: List<Text>,  // take this 4xx status, such as 403, to mean that a page is gone, as 404 does
  timeout: Timeout = 15s,  // how long one request may take
  tries: fetch.Tries = 3,  // how often to ask before a link is unsure
  jobs: crawl.Positive = 8,  // how many requests to make at once
  // how many pages to follow in a calendar or the like
  max_series: Size = crawl.default_max_series,
  endless: List<Text>,  // let the site pass though a series is cut off at or below this place
  // how many addresses to ask for in all
  max_addresses: crawl.Positive = crawl.default_max_addresses,
}

Options is cli.Cli {
  site as "--site HOST",
  docs as "--docs HOST",
  site_alias as "--site-alias HOST",
  docs_alias as "--docs-alias HOST",
  site_user as "--site-user NAME",
  docs_user as "--docs-user NAME",
  home as "--home PATH",
  exclude as "--exclude PLACE",
  dead as "--dead STATUS",
  endless as "--endless PLACE"
}

type Timeout = Duration where it > 0s, "has to be more than 0s"

// Prints why the command line couldn't be read, and returns the exit code.
//
// cli leaves out an option's value, but only knows it by a space or an = after the name. So it
// would show all of an argument such as "--docs ann:PASSWORD@HOST".
pub fn report_error(e: cli.Error) -> u8 {
  if e.reason == :unknown_option and e.position is some(position) {
    written = "{Env.args()[position]}"
    is_plain_name = written.cut('=').0.bytes.all(byte => byte == '-' or byte.is_letter())
    if written.has('@') and not is_plain_name {
      shown = system.unquoted_line(login.quote_without_login(written))
      return io.report(2, "linkcheck: unknown option {shown} (see --help)")
    }
  }

  cli.report(e)
}
