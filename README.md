# linkcheck

Crawls a site and its documentation host from the home page, and reports dead links, missing anchors
and redirect loops. What may only be unavailable for a while is tried again, and listed apart as unsure.

    stet release -o out/linkcheck    # builds it. Keep the files in out/ together
    out/linkcheck --site www.example.com --docs docs.example.com --exclude /admin

Failures are grouped by destination. Each lists the pages that link to it, and the shortest click path
that was found to each:

    DEAD LINKS (1)

    https://www.example.com/pricing
      The server answered 404.
      on https://docs.example.com/guide
        2 clicks: https://www.example.com/ > /about > https://docs.example.com/guide

| Exit code | Meaning |
|-|-|
| 0 | Every link that was checked works |
| 1 | There's a dead link, a missing anchor or a redirect loop |
| 2 | The command line is wrong, a password is missing or can't be sent, or the home page is excluded, on another host or not HTML |
| 3 | Nothing is surely broken, but a link is unsure, a series was cut off outside the `--endless` places, the docs host got no request, or `--max-addresses` was reached |
| 101 | The report couldn't be written, where the code would have been 0 |

## Using it
- **Hosts.** Only `--site` and `--docs` are asked, by http or https. The crawl starts at `https://SITE/`,
  unless you pass `--http` or `--home /PATH`, and reaches the documentation by its links. For a local
  preview, run `out/linkcheck --site localhost:8000 --http`.
- **A docs host that isn't reached.** If no request went to `--docs`, as when it's misspelled or only a script
  links to it, NOT CHECKED says so, and the site doesn't pass. `--endless` doesn't excuse that. Any request is
  enough, even for a picture, or one that fails. None is needed if you exclude the whole host, or it's the site's.
- **Exclusions.** `--exclude` takes `/PATH` for both hosts, `HOST/PATH` or `HOST`, and can be repeated.
  `/admin` covers `/admin/users` and `/ADMIN`, but not `/administrator`. There are no wildcards or lists,
  so a space, a comma or another odd sign in a name has to be escaped, as in `/My%20Files`.
- **Dead or unsure.** Only 404 and 410 are dead, unless you name more. `--timeout`, `--tries` and `--jobs` set
  how patient and how gentle it is, and `--help` has their defaults. A request that runs out of time is listed
  with the stage that it had reached, and the time that `--timeout` allowed.
- **Other statuses that mean gone.** If a host answers 403 for a missing file, as some file stores do, pass
  `--dead 403`. That status is then taken as a 404 is, on both hosts. So exclude the places that are meant to
  be forbidden, as in `--dead 403 --exclude /members`, or they're listed as dead too. `--dead` takes one status
  from 400 to 499, and can be repeated. It refuses 408, 425, 429 and 5xx, which may only mean busy.
- **Hosts that limit their rate.** Any 4xx but 404 and 410 that has a `Retry-After` header, whatever its value,
  is a busy answer. It's tried again as a 429 is, and is never more than unsure, even if `--dead` names it. Such
  a 401 is unsure too, but isn't tried again, and keeps its reason about the login.
- **A bare `%`.** Servers differ on a path such as `/50% off.pdf`, whose `%` has no two hex digits after it. A link
  or a redirect to one is unsure, and nothing is asked for in its place. The report quotes it as it's written, and
  says to write `%25`. If it's excluded or on another host, it's only counted. A query or a fragment may have one.
- **Cookies.** None is ever sent. So a circle of redirects is listed as unsure if one of its own redirects has a
  `Set-Cookie` header, since a browser may get through with the cookie. One that's set on the way into the
  circle doesn't count. On a site that always sets one, real loops are only unsure.
- **Traps.** When alike pages lead to one another, as a calendar's months do, it follows 100 of them.
  Later ones are checked, but their links are skipped, which keeps the site from passing. If they're real
  pages, such as a wiki or a long archive, raise `--max-series`. `--max-addresses` (100,000) ends any other
  trap.
- **Endless places.** If a series really goes on forever, name its place, as in `--endless /events`. It's
  written and matched as for `--exclude`, and can be repeated. A skipped page at or below it, going by the
  page's address after any redirects, doesn't affect the exit code. Nothing else changes: the same requests
  are made, failures there count, and reaching `--max-addresses` isn't excused.
- **What's left out.** The report's NOT CHECKED section counts other hosts, exclusions and traps. Other
  hosts and exclusions don't change the exit code. Ctrl-C prints the report so far.

It checks links, pictures, scripts, styles and frames. A page in a frame, an `<object>` or an `<embed>` is crawled,
and counts as one click. One that only a `<link>` names is asked for, but isn't crawled. It runs no scripts, keeps
no cookies and doesn't read robots.txt. So an anchor that a script adds is called missing. NOTES.md has the finer rules.

## Checking a release on staging
Name the staging hosts, give each the names that it will have once it's live, and sign in:

    export LINKCHECK_SITE_PASSWORD=... LINKCHECK_DOCS_PASSWORD=...    # or set them as the job's secrets
    out/linkcheck --site staging.example.com --docs docs.staging.example.com \
      --site-alias www.example.com --site-alias example.com --docs-alias docs.example.com \
      --site-user ann --docs-user bob \
      --exclude /logout --exclude www.example.com/admin

**A signed-in crawl follows every link, with all of that user's rights.** Exclude places like `/logout`, and
any other where a link changes or deletes something.

- **Aliases.** A link, a `<base>` or a redirect to `https://www.example.com/pricing` is checked as
  `https://staging.example.com/pricing`, or by http with `--http`, and the report gives that address. The
  live site is never asked. An alias is written and matched as `--site` is, so `www.example.com:8443` is
  another host. In `--exclude` and `--endless`, it means just the host that it stands for.
- **Redirects to the live site.** If an address redirects straight to itself by an alias, the host is
  sending visitors to the live site. That's listed as unsure. Longer circles are judged as any other.
- **Logins.** Each request to a host carries that host's login, by HTTP Basic, and the other host never gets
  it. By plain http, a login only goes to `localhost` or a loopback address, and other http requests are
  made without it. A password's variable is ignored without its option. A 401 is unsure, and its reason says
  whether the login was refused, held back or not given. With `--dead 401` and no `Retry-After`, all three are
  just dead.
- **Passwords in options.** A login can't be written into a host. A message that quotes a refused value leaves out
  all before its last `@`, as in `"...@example.com"`, whether or not the run signs in.
- **A limit on hiding passwords.** If the site itself writes a password into an address, the report may show
  it. One before the `@` in a link is dropped, unless the report quotes the link, because it can't be read or has
  a bare `%`. Then it's only hidden in a signed-in run. One that's anywhere else, such as in a query, isn't
  recognized.

## What's proved, and what's tested
The numbers are those of the rules in NOTES.md. The proofs take the HTTP client's word for what a server
sent. They also rest on these jobs, which are only tested, and in some of which REVIEWS.md lists bugs:
- reading the options, reading an address, and writing it out for a request
- splitting a path so as to see through escapes and letter case, for `--exclude` and `--endless`
- telling pages from files, decoding a page, finding its links and anchors, and choosing which links are clicks
- the report's text and the exit code.

1. **Scope.** It's proved that every request is for an address on a permitted host that no exclusion
   covers, that an exclusion covers all that's at or below its path, and that the HTTP client is never
   left to follow a redirect by itself. That an exclusion covers nothing more is only tested.
2. **Dead links.** It's proved that an address is only listed as dead if a request for that very address got
   a 404, a 410, or a status that `--dead` names with headers that have no `Retry-After`. Any other request that
   times out or is lost is unsure, and so is a 408, 425, 429 or 5xx, and any 4xx but 404 and 410 that has
   `Retry-After`. Only a 301, 302, 303, 307 or 308 counts as a redirect. That a named status counts even if its
   body then stalls is only tested. So are the further tries, and the pauses between them.
3. **Anchors.** It's proved that an anchor is only called missing on a whole page. That's one that was read to
   the end without a failure, wasn't a 202 or a 206, and either had its end marked by the server or ended with
   `</html>`. There, an anchor is missing exactly when it isn't among those that were found, apart from
   `#top` and the others that NOTES.md lets off. Seeing the `</html>`, and undoing the escapes in an anchor's
   name, are only tested.
4. **Nothing left out.** It's proved that:
   - each link is judged by the answer that up to 20 redirects come to, and a loop that's named is real
   - unless the crawl records that it stopped, each link found on a crawled page is followed to its end
   - each page that's a click from a crawled one is crawled, or else recorded as skipped in a series
   - each of those links that fails gets an entry in the report, with its page, and no page is listed for a
     failure that it doesn't have
   - an address whose path was found to have a bare `%` is never asked for, and fails unless it's excluded or on
     another host. Finding that `%` is only tested
   - a site passes exactly when no link is broken, unsure or left waiting, no series was cut off outside
     the endless places, and the docs host wasn't missed (see 15).
5. **One destination.** It's proved that the crawl's own record of what it asked for has no address twice, and
   that each is tried at most `--tries` times. That the record matches the requests is only tested. It's also
   proved that escapes make no difference, as in `~`, `%7e` and `%7E`, except that each of `!$&'()*+,/:;=?@[]`
   is kept apart from its escape. That leaves out a name in a path that has a bare `%`, whose escapes stay as they
   are. The other spellings (hosts, ports, dots and relative links), and that each destination is reported once,
   are only tested.
6. **Click paths.** It's proved that each can be clicked from the home page, and that there's no shorter
   one through the crawled pages.
7. **Ending.** It's proved that the crawl ends on any site if its requests do, and that it gets answers from
   no more than `--max-addresses` addresses. That a request ends within `--timeout` is only tested. So is
   cutting off a trap any sooner, and some traps do use up `--max-addresses`.
8. **Skipped pages.** It's proved that a site doesn't pass if a page was skipped in a series outside the
   endless places, and that such a place only holds what's on its host, and at or below its path. That doesn't
   cover a page that no click leads to, such as one that only a `<link>` names. Its links aren't
   checked, and the site can still pass.
9. **Endless places.** That they change no request and no failure is only tested.
10. **Cookies.** It's proved that a circle that comes round within 21 redirects is seen as a circle, and is
    unsure exactly when one of its own redirects was recorded as setting a cookie. That a redirect's
    `Set-Cookie` header is found and recorded, and that no cookie is sent, are only tested.
11. **Passwords.** It's proved that a request carries a login exactly when its host has one and it goes by
    https or to a loopback name, and that the login is that host's own. Which names count as loopback, and
    that each option and variable is given to the right host, are only tested. So is keeping passwords out
    of what's printed, which is tried with drawn passwords in every option.
12. **Aliases.** It's proved that no request goes to an alias, that no link on a page or redirect is left
    naming one, and that a place written with an alias is on just the host that the alias stands for. So the
    proofs in 1 hold whichever name a link uses.
13. **One verdict by either name.** It's proved that replacing an alias keeps a link's path, query and anchor,
    and gives the host that the alias stands for, by the run's scheme. That links, a `<base>` and redirects
    are all replaced in that way, and that a redirect to the live site is recognized, are only tested.
14. **`--dead` hides nothing.** It's proved that whatever `--dead` names, a status of 400 or more is judged dead
    or unsure, and a lower one is never judged dead. That the same requests are made, and the same links
    listed, is only tested.
15. **The docs host.** It's proved that a docs host that doesn't match the site needs a request unless each of its
    addresses is excluded, and that if the crawl has no answer from a host that needs one, the site doesn't
    pass. That main joins those two, and that an excluded host or the site's own is let off, are only tested.

The tests run the whole command:
- against a plain model, on random sites with two hosts and ten ways to spell a link, which set
  cookies, have aliases, logins, endless places and statuses named as dead, and reach `--max-series` and
  `--max-addresses`
- against fake hosts that are slow or fail at random, which also show that `--jobs` is obeyed
- over real sockets, on an awkward site, on one that stalls at each stage of a request, by https with good
  and bad certificates, and on a site of 99,000 pages, which takes 20 to 40 s and 270 MB. The https script
  is skipped if there's no `openssl`.

At run time, the HTTP client and the limits in package.stet also refuse any host but the two, and keep each
password to its own host. The crawl checks that each batch comes back with one item for each address.
