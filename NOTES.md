# Notes

## Open questions
- **What of a circle with a cookie that takes more than 21 redirects to come round?** The crawl stops
  following a link there, as a browser does, so it sees no circle. The link is listed with the loops, as
  one with more than 20 redirects. Rule 10 is about the circles that come round sooner.
- **Should an error whose body stalls be explained as a timeout?** It isn't. A 4xx or 5xx has settled the
  answer by then, and more time wouldn't change it, so the report gives just the status.

## Rules that must always hold
1. No request goes to a host that I didn't permit, or to a host or path that I excluded, however the
   link is spelled and wherever a redirect points.
2. A link is called dead only on a definite refusal. A timeout or a busy answer is never more than
   unsure.
3. An anchor is called missing only if its whole page was read and doesn't have it.
4. No failing link on a crawled page goes unreported, and the report says where the crawl stopped short.
5. Different spellings of one address are one destination, which is asked for once, apart from
   retries, and reported once.
6. Each click path really leads from the home page to the referring page, and the crawl found none
   shorter.
7. The crawl ends, even on a site that makes up pages forever.
8. A site never passes if a page's links were skipped, unless I named its place as endless.
9. `--endless` never changes which requests are made or which failures are listed.
10. A circle of redirects that sets a cookie is always reported, and is never more than unsure.

## Other rules
- Only 404 and 410 are a definite refusal. A 401 or 403, a refused connection, an unknown host name and
  every other status that isn't a success or a redirect are unsure.
- Other hosts are never asked. Links to them are counted in the report, and are neither passed nor failed.
- A trap that isn't recognized, such as filters that pile up in the path, ends at `--max-addresses`. Every
  address that's left then counts as not checked, even if it's excluded or on another host.
- Only the usual spelling is asked for: `~` for `%7E`, no empty `?`, and UTF-8 in a query even if the page
  is in another charset.
- Excluding `/admin` doesn't cover `/admin.php`, `/admin.` or `/admin%20`.
- Each address gets its own tries and its own Retry-After, even on a host that's down or busy.
- Letter case in a path, a closing slash, index.html, the order of a query, and http or https all make
  different addresses, since a server may tell them apart. An empty query doesn't.
- A permitted host has to be given in ASCII (`xn--…`). A link that spells a host with other letters counts
  as one to another host.
- A link that can't be read as an address is unsure, and so is a relative one under a `<base>` that isn't
  http or https. Links by other schemes, such as mailto:, are ignored.
- A user name and password in a link are dropped, and never sent.
- A path that hides a `..` from the usual rules, as `/a/..%2Fb` does, counts as excluded on any host that
  has an exclusion, since a server might resolve it to anywhere. For the same reason, it's only at
  an endless place if that's its whole host.
- A page that's cut off as part of a series counts as skipped even if it has no links.
- A frame and a `<meta>` refresh each count as a click. Forms are never sent, and links inside a
  `<template>`, a script, a style sheet, a `srcdoc`, an SVG file or a header aren't looked for. Nor is an
  icon that `<use href="#…">` takes from its own page.
- `#` and `#top` always work, and a `:~:text=` directive is ignored.
- A timeout, a failed connection, a page that breaks off, 202, 408, 425, 429 and 5xx are tried again after
  2 s, then 4 s, and so on up to a minute, or after Retry-After if that's longer. If the server asks for
  more than a minute, the link is unsure at once.
- An https handshake gets at most 25 s of `--timeout`. After ten in a row have timed out, new connections to
  that host are spaced out, and a request that waits half of `--timeout` for its turn has run out of time.
- Only what's served as HTML or XHTML is read, or what has no usable content type and begins with `<`. Of
  several content types, the last counts. A page is unsure if it's over 64 MiB, compressed by anything but
  gzip, or sent in part (206).
- A redirect is unsure if it has no usable address, has two, leads to another spelling of the same one,
  or has a body that breaks off.
- A chain of more than 20 redirects is listed with the loops, since browsers give up there too.
  A cookie doesn't excuse that, and Retry-After doesn't excuse a loop.
- A page continues a series if its click path has a page whose address differs only in its query or in
  parts with digits, or if it's over 1,000 clicks from home. So does one that was reached by a step into a
  deeper folder and offers the same step again, as `/a/b/` does by a link to `/a/b/b/`, if a page on its
  click path did that too. The first path to a page decides.
- A fragment isn't checked if it begins with `/` or `!`, as a script's routes do, or is on a file that
  isn't HTML.
- If a server doesn't mark where a page ends, and the page doesn't end with `</html>`, it may have been
  cut short. Its links are followed, but links to it are unsure.
