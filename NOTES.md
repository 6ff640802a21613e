# Notes

## Open questions
None.

## Rules that must always hold
1. No request goes to a host that I didn't permit, or to a host or path that I excluded, however the
   link is spelled and wherever a redirect points.
2. A link is called dead only on a definite refusal. A timeout or a busy answer is never more than
   unsure, whatever `--dead` names.
3. An anchor is called missing only if its whole page was read and doesn't have it.
4. No failing link on a crawled page goes unreported, and the report says where the crawl stopped short.
5. Different spellings of one address are one destination, which is asked for once, apart from
   retries, and reported once.
6. Each click path really leads from the home page to the referring page, and the crawl found none
   shorter.
7. The crawl ends, even on a site that makes up pages forever.
8. A site never passes if a page's links were skipped, unless I named its place as endless.
9. `--endless` never changes which requests are made or which failures are listed.
10. A circle of redirects that sets a cookie is always reported, and is never more than unsure.
11. A password goes only to its own host, never crosses a network unencrypted, and is never shown in a
    report or a message. No message shows one that I wrote before an `@` in an option.
12. No request goes to an alias, and an exclusion holds whichever name a link or a redirect uses.
13. A link gets the same verdict whether it names an alias or the address that the alias stands for.
14. `--dead` never hides a failure. A link that's listed without it is still listed with it.
15. A site never passes if its docs host got no request, unless I excluded that whole host.

## Other rules
- Only 404, 410 and, with no Retry-After, the statuses that `--dead` names are a definite refusal. A refused
  connection, an unknown host name and every other status that isn't a success or a redirect, such as 401 or
  403, are unsure.
- `--dead` takes just three digits, from 400 to 499, apart from the busy 408, 425 and 429. With `--dead 401`,
  a 401 with no Retry-After is dead whether the login was refused, held back or not given, and its reason
  doesn't say which.
- If a 4xx has oversized headers or a damaged gzip body, the HTTP client passes on only its status. It's then
  taken to have had Retry-After, so that a busy answer is never called dead.
- A 4xx or 5xx whose body stalls is explained by its status, and not as a timeout.
- Other hosts are never asked. Links to them are counted in the report, and are neither passed nor failed.
- A trap that isn't recognized, such as filters that pile up in the path, ends at `--max-addresses`. Every
  address that's left then counts as not checked, even if it's excluded or on another host.
- Only the usual spelling is asked for: `~` for `%7E`, no empty `?`, and UTF-8 in a query even if the page
  is in another charset.
- Excluding `/admin` doesn't cover `/admin.php`, `/admin.` or `/admin%20`.
- Each address gets its own tries and its own Retry-After, even on a host that's down or busy.
- Letter case in a path, a closing slash, index.html, the order of a query, and http or https all make
  different addresses, since a server may tell them apart. An empty query doesn't.
- A permitted host or an alias has to be given in ASCII (`xn--…`). A link that spells a host with other
  letters counts as one to another host.
- Two hosts match if one address could be on both, as with `example.com` and `example.com:443`. An alias is
  refused if it matches `--site`, `--docs` or an alias of the other host. `--docs-alias` and `--docs-user`
  are refused if there's no `--docs`, or it matches `--site`.
- A docs host that matches `--site` is the site's own, and needs no request. Any other has had one once an address
  there was tried, even if no connection was made or the HTTP client wouldn't send it. An interrupted run doesn't
  say that it got none if a link to it was waiting, since that request may have been on its way.
- A place that names an alias is on just the host that it stands for. Any other name with no port, or with
  80 or 443, is on each host that has that name at any port, as its own or as an alias.
- That holds even if the alias is a permitted host's name at another port. With `--site example.com:8443
  --docs-alias example.com`, `example.com/admin` is on the docs host, and `example.com:8443/admin` on the site.
- A redirect that names an alias of its own address goes to the live site, whatever its fragment, its
  spelling or its cookies. It isn't tried again.
- A login needs a user name that isn't empty and has no colon, and a password of 1 to 16,384 bytes of UTF-8.
  Neither may have a control character. By plain http, it only goes to `localhost`, 127.x.x.x and `[::1]`,
  and `--site-user` is refused with `--http` for any other site.
- A 401 isn't tried again. If its host has no login, the reason says so, even where one would be held back.
- A link that can't be read as an address is unsure, and so is a relative one under a `<base>` that isn't
  http or https. Links by other schemes, such as mailto:, are ignored.
- A bare `%` counts if it's in the path that a browser would send. So one from a `<base>` does, and the one in
  `/5%/../a` doesn't. Such an address is listed once, with each way that it's written, and isn't counted as
  checked, or as a request to the docs host. In `--home`, a bare `%` is read as `%25`.
- A user name and password in a link are dropped, and never sent. The report quotes a link that can't be
  read or has a bare `%`, so a signed-in run hides what comes before an `@` in it. A password that a site puts
  anywhere else in an address, such as a query, isn't recognized.
- A message also leaves out what's before the last `@` in an unknown option, such as `"--docs ann:PASSWORD@HOST"`
  given as one argument, and in a `--home` that's refused. A `--home` that's taken is a path, such as `/@ann`, and
  the report gives it in full.
- A path that hides a `..` from the usual rules, as `/a/..%2Fb` does, counts as excluded on any host that
  has an exclusion, since a server might resolve it to anywhere. For the same reason, it's only at
  an endless place if that's its whole host.
- A page that's cut off as part of a series counts as skipped even if it has no links.
- A frame, an `<object>`, an `<embed>` and a `<meta>` refresh each count as a click. Forms are never sent, and
  links inside a `<template>`, a script, a style sheet, a `srcdoc`, an SVG file or a header aren't looked for.
  Nor is an icon that `<use href="#…">` takes from its own page.
- `#` and `#top` always work, and a `:~:text=` directive is ignored.
- A timeout, a failed connection, a page that breaks off, 202, 408, 425, 429, 5xx and a 4xx that's busy by its
  Retry-After are tried again after 2 s, then 4 s, and so on up to a minute, or after Retry-After if that's
  longer. If the server asks for more than a minute, the link is unsure at once.
- An https handshake gets at most 25 s of `--timeout`. After ten in a row have timed out, new connections to
  that host are spaced out, and a request that waits half of `--timeout` for its turn has run out of time.
- Only what's served as HTML or XHTML is read, or what has no usable content type and begins with `<`. Of
  several content types, the last counts. A page is unsure if it's over 64 MiB, compressed by anything but
  gzip, or sent in part (206).
- A redirect is unsure if it has no usable address, has two, leads to another spelling of the same one,
  or has a body that breaks off.
- A chain of more than 20 redirects is listed with the loops, since browsers give up there too.
  A cookie doesn't excuse that, even in a circle that would have come round later, and Retry-After doesn't
  excuse a loop.
- A page continues a series if its click path has a page whose address differs only in its query or in
  parts with digits, or if it's over 1,000 clicks from home. So does one that was reached by a step into a
  deeper folder and offers the same step again, as `/a/b/` does by a link to `/a/b/b/`, if a page on its
  click path did that too. The first path to a page decides.
- A fragment isn't checked if it begins with `/` or `!`, as a script's routes do, or is on a file that
  isn't HTML.
- If a server doesn't mark where a page ends, and the page doesn't end with `</html>`, it may have been
  cut short. Its links are followed, but links to it are unsure.
