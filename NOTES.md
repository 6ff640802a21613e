# Notes

## Open questions
None.

## Rules that must always hold
1. No request goes to an alias, to a host that I didn't permit, or to a host or path that I excluded,
   however the link is spelled, whichever name it uses and wherever a redirect points.
2. A link is called dead only on a definite refusal. A timeout, a busy answer or a circle of redirects that
   sets a cookie is never more than unsure, whatever `--dead` names.
3. An anchor is called missing only if its whole page was read and doesn't have it.
4. No failing or unsure link on a crawled page goes unreported, and the report says where the crawl stopped short.
5. Different spellings of one address, an alias among them, are one destination. It gets one verdict, is asked
   for once, apart from retries, and is reported once.
6. Each click path really leads from the home page to the referring page, and the crawl found none
   shorter.
7. The crawl ends, even on a site that makes up pages forever.
8. A site never passes if a page's links were skipped, unless I named its place as endless, or if its docs host
   got no request, unless I excluded that whole host.
9. Neither `--dead` nor `--endless` hides a failure. A link that's listed without them is still listed with them,
   and `--endless` never changes which requests are made or which failures are listed.
10. A password goes only to its own host, never crosses a network unencrypted, and is never shown in a
    report or a message. No message shows one that I wrote before an `@` in an option.

## Other rules
These are the ones that neither SPEC.md nor README.md gives.

### Addresses
- Letter case in a path, a closing slash, index.html, the order of a query, and http or https all make
  different addresses, since a server may tell them apart.
- Only the usual spelling is asked for: `~` for `%7E`, no empty `?`, and UTF-8 in a query even if the page
  is in another charset.
- A link that can't be read as an address is unsure, and so is a relative one under a `<base>` that isn't
  http or https. Links by other schemes, such as mailto:, are ignored.
- A bare `%` counts if it's in the path that a browser would send, so one from a `<base>` does, and the one in
  `/5%/../a` doesn't. Such an address isn't counted as checked. In `--home`, a bare `%` is read as `%25`.

### Hosts, places and logins
- A permitted host or an alias has to be given in ASCII (`xn--…`). A link that spells a host with other
  letters counts as one to another host.
- Two hosts match if one address could be on both, as with `example.com` and `example.com:443`. An alias is
  refused if it matches `--site`, `--docs` or an alias of the other host. A docs host that matches `--site` is the
  site's own, so `--docs-alias` and `--docs-user` are refused, as they are with no `--docs`.
- The docs host has had a request once an address there was tried, even if no connection was made or the HTTP client
  wouldn't send it. An address with a bare `%` is never tried. An interrupted run doesn't say that the host got no
  request if a link to it was waiting, since that request may have been on its way.
- In a place, a name that's no alias and has no port, or has 80 or 443, is on each host that has that name at any
  port, as its own or as an alias. An alias wins over a permitted host's name at another port.
- A place ends at a whole name, so `/admin` doesn't cover `/admin.` or `/admin%20`.
- A path that hides a `..` from the usual rules, as `/a/..%2Fb` does, counts as excluded on any host that
  has an exclusion, since a server might resolve it to anywhere. For the same reason, it's only at
  an endless place if that's its whole host.
- A login needs a user name that isn't empty and has no colon, and a password of 1 to 16,384 bytes of UTF-8.
  Neither may have a control character. The loopback addresses are 127.x.x.x and `[::1]`, and `--site-user` is
  refused with `--http` unless the site is one of those or `localhost`.
- An `@` in a `--home` that's accepted is part of a path, such as `/@ann`, so the report hides nothing before it.

### Answers and retries
- A timeout, a failed connection, a page that breaks off, a 202 and a busy answer are tried again after 2 s, then
  4 s, and so on up to a minute, or after Retry-After if that's longer. If the server asks for more than a minute,
  the link is unsure at once. Each address has its own tries and pauses, even on a host that's down or busy.
- If a 4xx has oversized headers or a damaged gzip body, the HTTP client passes on only its status. It's then
  taken to have had Retry-After, so that a busy answer is never called dead.
- A 4xx or 5xx whose body stalls is explained by its status, and not as a timeout.
- A 401 isn't tried again. If its host has no login, the reason says so, even where one would be held back.
- An https handshake gets at most 25 s of `--timeout`. After ten in a row have timed out, new connections to
  that host are spaced out, and a request that waits half of `--timeout` for its turn has run out of time.

### Redirects
- A redirect is unsure if it has no usable address, has two, leads to another spelling of the same one,
  or has a body that breaks off.
- A redirect that names an alias of its own address goes to the live site, whatever its fragment, its
  spelling or its cookies. It isn't tried again.
- A chain of more than 20 redirects is listed with the loops, since browsers give up there too. That holds even
  if it sets a cookie and would have come round later.

### Pages
- Only what's served as HTML or XHTML is read, or what has no usable content type and begins with `<`. Of
  several content types, the last counts. A page is unsure if it's over 64 MiB, compressed by anything but
  gzip, or sent in part (206).
- If a server doesn't mark where a page ends, and the page doesn't end with `</html>`, it may have been
  cut short. Its links are followed, but links to it are unsure.
- A `<meta>` refresh counts as a click. Forms are never sent, and links inside a `<template>`, a script, a style
  sheet, a `srcdoc`, an SVG file or a header aren't looked for. Nor is an icon that `<use href="#…">` takes from
  its own page.
- A `:~:text=` directive is ignored, and a fragment isn't checked on a file that isn't HTML.

### Traps
- A page continues a series if its click path has a page whose address differs only in its query or in
  parts with digits, or if it's over 1,000 clicks from home. So does one that was reached by a step into a
  deeper folder and offers the same step again, as `/a/b/` does by a link to `/a/b/b/`, if a page on its
  click path did that too. The first path to a page decides.
- A page that's cut off as part of a series counts as skipped even if it has no links.
- At `--max-addresses`, every address that's left counts as not checked, even if it's excluded or on another host.
