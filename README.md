# linkcheck

linkcheck tells a web team, before a release, which links on its site no longer work. It starts at the home
page, and follows links across the site and its documentation host. It reports dead links, missing anchors
and redirect loops. A link that may only be unavailable for a while is tried again, and is listed apart as unsure.

## Checking a site
Build the program with the Stet toolchain. It needs the other files in out/, so keep them together.

    stet release -o out/linkcheck

To try it, make a site of two pages, serve that on your own machine, and check it:

    mkdir -p tmp/demo
    echo '<a href="about.html#team">Team</a> <a href="https://example.com/">Partner</a>' > tmp/demo/index.html
    echo '<h1 id="history">History</h1> <a href="prices.html">Prices</a>' > tmp/demo/about.html
    python3 -m http.server 8000 --bind 127.0.0.1 --directory tmp/demo > /dev/null 2>&1 &
    sleep 1
    out/linkcheck --site 127.0.0.1:8000 --http
    kill $!

It prints this report, and exits with 1:

    DEAD LINKS (1)

    http://127.0.0.1:8000/prices.html
      The server answered 404.
      on http://127.0.0.1:8000/about.html
        1 click: http://127.0.0.1:8000/ > /about.html

    MISSING ANCHORS (1)

    http://127.0.0.1:8000/about.html#team
      The page loads, but has no such anchor.
      on http://127.0.0.1:8000/
        the home page

    NOT CHECKED

    1 address at example.com, which isn't a permitted host

    Crawled 2 pages and checked 3 addresses: 1 dead link, 1 missing anchor, 0 redirect loops, 0 unsure.

Failures are grouped by destination. Each lists the pages that link to it, and the shortest click path that
was found to each page. The NOT CHECKED section counts what was left out.

For a real site, name its host, the documentation's host if it has one, and any place that must never be requested:

    out/linkcheck --site www.example.com --docs docs.example.com --exclude /admin

Only those two hosts are ever asked, by http or https. The crawl starts at `https://SITE/`, unless you pass
`--http` or `--home /PATH`, and it reaches the documentation by the site's links. Ctrl-C prints the report so
far, and `--help` lists every option.

| Exit code | Meaning |
|-|-|
| 0 | The site passes, since every link that was checked works. Other hosts and exclusions don't count against it. |
| 1 | There's a dead link, a missing anchor or a redirect loop. |
| 2 | The command line is wrong, a password is missing or can't be sent, or the home page is excluded, on another host or not HTML. |
| 3 | Nothing is surely broken, but a link is unsure, a series was cut off outside the `--endless` places, the docs host got no request, or `--max-addresses` was reached. |
| 101 | The report couldn't be written, where the code would have been 0. |

## Checking a release on staging
Name the staging hosts, give each the names that it will have once it's live, and sign in:

    export LINKCHECK_SITE_PASSWORD=... LINKCHECK_DOCS_PASSWORD=...    # or set them as the job's secrets
    out/linkcheck --site staging.example.com --docs docs.staging.example.com \
      --site-alias www.example.com --site-alias example.com --docs-alias docs.example.com \
      --site-user ann --docs-user bob \
      --exclude /logout --exclude www.example.com/admin

**A signed-in crawl follows every link, with all of that user's rights.** Exclude places like `/logout`, and
any other where a link changes or deletes something.

- **Aliases.** A link, a `<base>` or a redirect to `https://www.example.com/pricing` is checked as
  `https://staging.example.com/pricing`, or by http with `--http`, and the report gives that address. The
  live site is never asked. An alias is written and matched as `--site` is, so `www.example.com:8443` is
  another host. In `--exclude` and `--endless`, it means just the host that it stands for.
- **Redirects to the live site.** If an address redirects straight to itself by an alias, the host is
  sending visitors to the live site. That's listed as unsure. Longer circles are judged as any other.
- **Logins.** Each request to a host carries that host's login, by HTTP Basic, and the other host never gets
  it. By plain http, a login only goes to `localhost` or a loopback address, and other http requests are
  made without it. A password's variable is ignored without its option. A 401 is unsure, and its reason says
  whether the login was refused, held back or not given. With `--dead 401` and no `Retry-After`, all three are
  just dead.
- **Passwords in options.** A login can't be written into a host. A message that quotes a refused value or an
  unknown option leaves out all before its last `@`, as in `"...@example.com"`, whether or not the run signs in.
- **Passwords in links.** A login that the site writes before the `@` in a link is dropped, and never sent. But the
  report quotes a link that can't be read or has a bare `%`, and only a signed-in run hides the login there.
  A password that's anywhere else in an address, such as in a query, isn't recognized, so the report may show it.

## The fine points
NOTES.md has the rules that are finer still.

- **What's checked.** The crawl checks links, pictures, scripts, styles and frames. A page in a frame, an
  `<object>` or an `<embed>` is crawled, and counts as one click. One that only a `<link>` names is asked for, but
  isn't crawled. The program doesn't read robots.txt. It runs no scripts, so an anchor that a script adds is
  called missing.
- **Exclusions.** `--exclude` takes `/PATH` for both hosts, `HOST/PATH` or `HOST`, and can be repeated.
  `/admin` covers `/admin/users` and `/ADMIN`, but not `/administrator` or `/admin.php`. There are no wildcards or
  lists, so a space, a comma or another odd sign in a name has to be escaped, as in `/My%20Files`.
- **Dead or unsure.** Only 404 and 410 are dead, unless you name more. Any other status that isn't a success or a
  redirect is unsure, and so is a timeout, a refused connection or an unknown host name. `--timeout`, `--tries` and
  `--jobs` set how patient and how gentle the crawl is. A request that runs out of time is listed with the stage that
  it had reached, and the time that `--timeout` allowed.
- **Other statuses that mean gone.** If a host answers 403 for a missing file, as some file stores do, pass
  `--dead 403`. That status is then taken as a 404 is, on both hosts. So exclude the places that are meant to
  be forbidden, as in `--dead 403 --exclude /members`, or they're listed as dead too. `--dead` takes one status
  of three digits from 400 to 499, and can be repeated. It refuses 408, 425, 429 and 5xx, which may only mean busy.
- **Hosts that limit their rate.** Any 4xx but 404 and 410 that has a `Retry-After` header, whatever its value,
  is a busy answer. It's tried again as a 429 is, and is never more than unsure, even if `--dead` names it. Such
  a 401 is unsure too, but isn't tried again, and keeps its reason about the login.
- **Traps.** When alike pages lead to one another, as a calendar's months do, the crawl follows 100 of them.
  Later ones in that series are checked, but their links are skipped, which keeps the site from passing. If they're
  real pages, such as a wiki or a long archive, raise `--max-series`. Any other trap ends at `--max-addresses`, which
  is 100,000 by default. Fresh session ids in links, or a calendar with many categories, can use up that limit.
- **Endless places.** If a series really goes on forever, name its place, as in `--endless /events`. It's
  written and matched as for `--exclude`, and can be repeated. A skipped page at or below it, going by the
  page's address after any redirects, doesn't affect the exit code. Failures there still count, and reaching
  `--max-addresses` isn't excused.
- **A docs host that isn't reached.** If no request went to `--docs`, as when it's misspelled or only a script
  links to it, NOT CHECKED says so, and the site doesn't pass. `--endless` doesn't excuse that. Any request is
  enough, even for a picture, or one that fails. None is needed if you exclude the whole host, or it's the site's.
- **A bare `%`.** Servers differ on a path such as `/50% off.pdf`, whose `%` has no two hex digits after it. A link
  or a redirect to one is unsure, and nothing is asked for in its place. The report lists the address once, quotes
  each way that it's written, and says to write `%25`. If it's excluded or on another host, it's only counted. A
  query or a fragment may have a bare `%`.
- **Cookies.** No cookie is ever sent. So a circle of redirects is listed as unsure if one of its own redirects has a
  `Set-Cookie` header, since a browser may get through with the cookie. One that's set on the way into the
  circle doesn't count. On a site that always sets one, real loops are only unsure.

## Known limits
- Retries are waited out at each depth, so a long chain of pages can take minutes.
- A site can pass with a dead link if an exclusion has `%3B` or isn't UTF-8, since it then covers other paths too.
  It can also pass with one that comes after an `<svg>` with no end tag.
- Such an `<svg>` can raise a false alarm as well. So can an empty `src` under a `<base>`, a host with escaped
  letters, a `data:` picture with brackets in a `srcset`, and a path with `%C0`, `%C1` or `%00`.
- If a site writes a password with a `#` into a link, the report can show a part of it.
- A reserved sign and its escape, such as `'` and `%27`, make two destinations.
- Millions of links to distinct anchors take over a gigabyte of memory.

## What's proved, and what's only tested
Stet's prover has shown that each proved rule holds for every input, and `stet prove` checks that again. A rule
that's only tested has been tried on examples and on generated inputs.

The proofs take the HTTP client's word for what a server sent. They also rest on these jobs, which are only tested,
and which most of the known limits come from:
- The program reads its options, reads each address, and writes that out for a request.
- It splits a path so as to see through escapes and letter case, for `--exclude` and `--endless`.
- It tells pages from files, decodes a page, finds its links and anchors, and chooses which links are clicks.
- It words the report, and turns the outcome into an exit code.

**No request goes out of bounds.** It's proved that every request is for an address on one of the two hosts that no
exclusion covers, that an exclusion covers all that's at or below its path, and that the HTTP client is never left to
follow a redirect by itself. That an exclusion covers nothing more is only tested.

**An alias stands for its host.** It's proved that no request goes to an alias, that no link on a page or redirect is
left naming one, and that a place written with an alias is on just the host that the alias stands for. It's also
proved that replacing an alias keeps a link's path, query and anchor, and gives that host, by the run's scheme. That
links, a `<base>` and redirects are all replaced in that way, and that a redirect to the live site is recognized, are
only tested.

**A password goes only to its own host.** It's proved that a request carries a login exactly when its host has one
and it goes by https or to a loopback name, and that the login is that host's own. Which names count as loopback, and
that each option and variable is given to the right host, are only tested. So is keeping passwords out of what's
printed, which is tried with generated passwords in every option.

**A link is only dead on a definite refusal.** It's proved that an address is only listed as dead if a request for
that very address got a 404, a 410, or a status that `--dead` names with headers that have no `Retry-After`. Any other
request that times out or is lost is unsure, and so is a 408, 425, 429 or 5xx, and any 4xx but 404 and 410 that has
`Retry-After`. Only a 301, 302, 303, 307 or 308 counts as a redirect. That a named status counts even if its body then
stalls is only tested. So are the further tries, and the pauses between them.

**An anchor is only missing from a whole page.** It's proved that such a page was read to the end without a failure,
wasn't a 202 or a 206, and either had its end marked by the server or ended with `</html>`. There, an anchor is
missing exactly when it isn't among those that were found, apart from `#`, `#top` and a script's routes such as
`#/inbox` and `#!inbox`. Seeing the `</html>`, and undoing the escapes in an anchor's name, are only tested.

**No failure is left out.** These are all proved:
- Each link is judged by the answer that up to 20 redirects come to, and a loop that's named is real.
- Unless the crawl records that it stopped, each link found on a crawled page is followed to its end.
- Each page that's a click from a crawled one is crawled, or else recorded as skipped in a series.
- Each of those links that fails gets an entry in the report, with its page, and no page is listed for a failure
  that it doesn't have.
- An address whose path was found to have a bare `%` is never asked for, and fails unless it's excluded or on
  another host. Finding that `%`, and quoting the link, are only tested.

**A circle that sets a cookie is only unsure.** It's proved that a circle that comes round within 21 redirects is seen
as a circle, and is unsure exactly when one of its own redirects was recorded as setting a cookie. That a redirect's
`Set-Cookie` header is found and recorded, and that no cookie is sent, are only tested.

**Doubt keeps a site from passing.** It's proved that a site passes exactly when no link is broken,
unsure or left waiting, no page was skipped in a series outside the endless places, and the docs host wasn't missed.
- It's proved that an endless place only holds what's on its host, and at or below its path.
- It's proved that a docs host that doesn't match the site needs a request unless each of its addresses is excluded,
  and that a site doesn't pass if the crawl has no answer from a host that needs one. That the command joins those
  two, and that an excluded host or the site's own is let off, are only tested.
- None of that covers a page that no click leads to, such as one that only a `<link>` names. Its links aren't
  checked, and the site can still pass.

**`--dead` and `--endless` hide no failure.** It's proved that whatever `--dead` names, a status of 400 or more is
judged dead or unsure, and a lower one is never judged dead. That neither option changes which requests are made, or
which links are listed, is only tested.

**Each destination is asked for once.** It's proved that the crawl's own record of what it asked for has no address
twice, and that each is tried at most `--tries` times. That the record matches the requests is only tested. It's also
proved that escapes make no difference, as in `~`, `%7e` and `%7E`, except that each of `!$&'()*+,/:;=?@[]` is kept
apart from its escape. That leaves out a name in a path that has a bare `%`, whose escapes stay as they are. The other
spellings (hosts, ports, dots and relative links), and that each destination is reported once, are only tested.

**Click paths are real and shortest.** It's proved that each can be clicked from the home page, and that there's no
shorter one through the crawled pages.

**The crawl ends.** It's proved that it ends on any site if its requests do, and that it gets answers from no more
than `--max-addresses` addresses. That a request ends within `--timeout` is only tested. So is cutting off a trap
any sooner.

At run time, the HTTP client and the limits in package.stet also refuse any host but the two, and keep each
password to its own host. The crawl checks that each batch of requests comes back with one item for each address.

### The tests
`stet test --scripts` runs them all. Each module's own tests are beside it, and the rest run the whole command:
- Those in src/end_to_end/ run it against fake hosts, with a file for each feature. Some of the hosts are slow or
  fail at random.
- One file there compares it with a plain model, on random sites with two hosts and ten ways to spell a link. Those
  sites set cookies, have aliases, logins, endless places and statuses named as dead, and reach `--max-series` and
  `--max-addresses`.
- The scripts in test/ run it over real sockets. They have an awkward site, one that stalls at each stage of a
  request, https with good and bad certificates, and a site of 99,000 pages, which takes 20 to 40 s and 270 MB.
  The https script is skipped if there's no `openssl`.
