# linkcheck

Crawls a site and its documentation host from the home page, and reports dead links, missing anchors
and redirect loops. What may only be unavailable for a while is tried again, and listed apart as unsure.

    stet release -o out/linkcheck    # builds it. Keep the files in out/ together
    out/linkcheck --site www.example.com --docs docs.example.com --exclude /admin

Failures are grouped by destination. Each lists the pages that link to it, and the shortest click path
that was found to each:

    DEAD LINKS (1)

    https://www.example.com/pricing
      The server answered 404.
      on https://docs.example.com/guide
        2 clicks: https://www.example.com/ > /about > https://docs.example.com/guide

| Exit code | Meaning |
|-|-|
| 0 | Every link that was checked works |
| 1 | There's a dead link, a missing anchor or a redirect loop |
| 2 | The command line is wrong, or the home page is excluded, on another host or not HTML |
| 3 | Nothing is surely broken, but a link is unsure or `--max-addresses` was reached |

## Using it
- **Hosts.** Only `--site` and `--docs` are asked, by http or https. The crawl starts at `https://SITE/`,
  unless you pass `--http` or `--home /PATH`, and reaches the documentation by its links. For a local
  preview, run `out/linkcheck --site localhost:8000 --http`.
- **Exclusions.** `--exclude` takes `/PATH` for both hosts, `HOST/PATH` or `HOST`, and can be repeated.
  `/admin` covers `/admin/users` and `/ADMIN`, but not `/administrator`. There are no wildcards.
- **Dead or unsure.** Only 404 and 410 are dead. `--timeout`, `--tries` and `--jobs` set how patient and
  how gentle it is, and `--help` has their defaults.
- **Traps.** When alike pages lead to one another, as a calendar's months do, it follows 100 of them.
  Later ones are checked, but their links aren't. If that cuts off real pages, such as a long archive,
  raise `--max-series`. `--max-addresses` (100,000) ends any other trap.
- **What's left out.** The report's NOT CHECKED section counts other hosts, exclusions and traps, none of
  which change the exit code. Ctrl-C prints the report so far.

It checks links, pictures, scripts, styles and frames. It runs no scripts, keeps no cookies and doesn't
read robots.txt. So an anchor that a script adds is called missing, and a redirect that waits for a cookie
is called a loop. NOTES.md has the finer rules.

## What's proved, and what's tested
Proved:
- Every request is for an address on a permitted host that no exclusion covers, and the HTTP client is
  never left to follow a redirect by itself. An exclusion covers all that's at or below its path. Reading
  the options and the addresses, and seeing through escapes and letter case, are only tested.
- An address is only judged dead after a 404 or a 410. A call that times out, is lost, or gets a 408, 429,
  500, 502, 503 or 504 is judged unsure. Filing each answer under its address is only tested.
- An anchor is only called missing if its page was taken as whole, and it isn't among that page's anchors.
  Finding the anchors, and noticing that a page was cut short, are only tested.
- Each link on a crawled page that's judged to fail is among the findings, with that page. A site passes
  just when there's no failure, doubt or link left waiting, and doubt alone never makes it broken. Finding
  the links, and printing the report and the exit code, are only tested.

Only tested:
- Click paths are real and shortest, each address is asked for once, and loops are found. Generated sites
  are compared with a plain model.
- Spellings are merged, traps end, and retries obey Retry-After.
- The whole command works against fake hosts that fail at random, and over real sockets on an awkward
  site, by https and on one of 99,000 pages. That one took about 30 s and 270 MB.

At run time, the HTTP client and the limits in package.stet also refuse any host but the two.
