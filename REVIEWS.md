# Reviews

## 2027-01-06, at 299a454
I read the code, and ran the built program by http against small loopback servers. I didn't try https.

These held up: twelve charsets; links in comments, scripts, SVG and XHTML; cut, gzipped, oversized and oddly
framed answers; Retry-After; chains of 20 and 21 redirects; loops entered at several points; a dozen
disguises of an excluded path; an alias, a login, an exclusion and `--dead` together; the edges of `--dead`;
proxy variables; Ctrl-C; plain calendars and nested folders; a page of just 64 MiB; and a dead link on each
of 96,000 pages (4 s).

### Bugs, worst first
1. **A trap with several kinds of page uses up the whole crawl.**
   - Input: each page has a menu of `/a` to `/j`, and adds a fresh `?sid=N` to its links on each request, as
     sites do for a visitor with no cookies. `/j` also leads through `/k` … `/p` to `/gone`, a 404. Each
     answer takes 20 ms.
   - Right: cut the trap off in seconds, and list `/gone`. SPEC.md says that such traps are avoided, and
     README.md that 100 alike pages are followed. Without the ids, it takes 18 requests and exits 1.
   - Got: 100,000 requests to this 17-page site, in 262 s. It crawled 66,843 pages, never found the dead
     link, and exited 3. `--max-series 0` makes as many requests.
   - A calendar does it too. `/events/CATEGORY/VIEW/DATE` has month, week and day views. Each page links to
     the one before and after, its other views and categories, and its own days. One category takes 3,631
     requests, and ten take 72,033. Fifteen reach `--max-addresses`, so that sound site exits 3 even with
     `--endless /events`.
2. **A password that's written in a host is printed.**
   - Input: `--site https://ann:hunter2@HOST --site-user ann`, with `hunter2` in LINKCHECK_SITE_PASSWORD.
   - Right: exit 2 without showing it, by rule 11, as `--site-user ann:hunter2` does.
   - Got: `linkcheck: "https://ann:hunter2@HOST" isn't a host.` `--docs` and `--exclude` print it too.
   - Part of one can also reach the report. Signed in with `2024#Spring`, a link to
     `http://ann:2024#Spring@x.example/` gives "1 address at ann:2024". README.md says that a password before
     the `@` is dropped or hidden.
3. **A site passes though the links in an embedded page were skipped.**
   - Input: home has `<object data="/o.html"></object>`, and `/o.html` links to `/gone`, a 404.
   - Right: exit 1, as with `<iframe>`, since a visitor sees that link and can click it. At the least, rules
     4 and 8 call for a line under NOT CHECKED, and no pass.
   - Got: exit 0, with no mention of `/o.html`. `<embed>` is the same.
4. **A link with a bare `%` passes, because another address is asked for.**
   - Input: `<a href="/50% off.pdf">`. The file is there, and the server answers 400 to a broken escape, as
     common ones do.
   - Right: list it, by rule 4. By the URL standard a browser asks for `/50%%20off.pdf`, and so gets the 400.
     I didn't run a browser.
   - Got: a request for `/50%25%20off.pdf`, and exit 0.
5. **An exclusion that isn't UTF-8 covers unrelated paths.**
   - Input: `--exclude /%E0%E4%EC%E8%ED` (админ in Windows-1251). Home links to `/%E0%EA%F6%E8%E8` (акции), a 404.
   - Right: exit 1, as without the option, since that path wasn't excluded.
   - Got: it's counted among the addresses "that you excluded", and the run exits 0.
6. **An empty `src` is called a dead link.**
   - Input: `<base href="/assets/"><img id="lightbox" src="">`, where the folder `/assets/` itself is a 404.
   - Right: exit 0. By the HTML standard, an empty `src` loads nothing.
   - Got: `/assets/` under DEAD LINKS, and exit 1.
7. **A path with `%C0` is never checked.**
   - Input: a link to `/%C0-propos` (À in Latin-1), which answers 200.
   - Right: ask for it, as for `/caf%E9`, and exit 0.
   - Got: no request, exit 3, and a reason that tells the user to "pass a name … through web.path_safe".

### For the owner to decide
I saw each of these. README.md, NOTES.md or a claim allows them, or they could fairly be wanted.

A site passes, with no warning, though:
- two pages send a visitor back and forth by `<meta>` refresh
- a dead link is in `<template shadowrootmode="open">`, which a browser shows without any script
- a dead link is on a page that's only named by `<link rel="alternate">` or `<link rel="next">`
- a PDF breaks off after its first byte, since a file's body isn't read.

A link that works, or may work, is called broken:
- With `--dead 403`, a 403 with `Retry-After` is dead on its first try, though that's a host limiting its rate.
- With `--dead 401`, a page that only needs a login is dead, and the reason doesn't say that none was given.
- `/s?q=café` on a Latin-1 page is asked for in UTF-8, and is dead if the server only knows `caf%E9`.
- `/two` redirects to `/t2`, and that to `/two?`, which works. It's called a loop.

Others:
- `--exclude /logout` doesn't stop a request for `/logout.php`, which matters in a signed-in crawl.
- Any exclusion on a host also hides a dead `/repo/..%2Fgone` there, with exit 0.
- A dead link to `/x?pw=PASSWORD` shows the password. The last ticket accepted that.
- `/F_(x)` and `/F_%28x%29` are asked for and listed as two destinations. So are `/i@2x.png` and
  `/i%402x.png`, and `?o'b` and `?o%27b`. NOTES.md doesn't list these among the spellings that differ.
- A host that answers 503 to everything costs 30 s for 40 links, so 2,000 would take 25 minutes.
