# Reviews
Bugs 3 and 4 have since been fixed, and so has bug 2, apart from the password in a link. So have two of the gaps:
a 403 with `Retry-After`, and a `--docs` host that gets no request.

## 2027-01-06, at 299a454
I read the code, and ran the built program by http against small loopback servers. I didn't try https.

These held up: twelve charsets; links in comments, scripts, SVG and XHTML; cut, gzipped, oversized and oddly
framed answers; Retry-After; chains of 20 and 21 redirects; loops entered at several points; a dozen
disguises of an excluded path; an alias, a login, an exclusion and `--dead` together; the edges of `--dead`;
proxy variables; Ctrl-C; plain calendars and nested folders; a page of just 64 MiB; and a dead link on each
of 96,000 pages (4 s).

### Bugs, worst first
1. **A trap with several kinds of page uses up the whole crawl.**
   - Input: each page has a menu of `/a` to `/j`, and adds a fresh `?sid=N` to its links on each request, as
     sites do for a visitor with no cookies. `/j` also leads through `/k` … `/p` to `/gone`, a 404. Each
     answer takes 20 ms.
   - Right: cut the trap off in seconds, and list `/gone`. SPEC.md says that such traps are avoided, and
     README.md that 100 alike pages are followed. Without the ids, it takes 18 requests and exits 1.
   - Got: 100,000 requests to this 17-page site, in 262 s. It crawled 66,843 pages, never found the dead
     link, and exited 3. `--max-series 0` makes as many requests.
   - A calendar does it too. `/events/CATEGORY/VIEW/DATE` has month, week and day views. Each page links to
     the one before and after, its other views and categories, and its own days. One category takes 3,631
     requests, and ten take 72,033. Fifteen reach `--max-addresses`, so that sound site exits 3 even with
     `--endless /events`.
2. **A password that's written in a host is printed.**
   - Input: `--site https://ann:hunter2@HOST --site-user ann`, with `hunter2` in LINKCHECK_SITE_PASSWORD.
   - Right: exit 2 without showing it, by rule 11, as `--site-user ann:hunter2` does.
   - Got: `linkcheck: "https://ann:hunter2@HOST" isn't a host.` `--docs` and `--exclude` print it too.
   - Part of one can also reach the report. Signed in with `2024#Spring`, a link to
     `http://ann:2024#Spring@x.example/` gives "1 address at ann:2024". README.md says that a password before
     the `@` is dropped or hidden.
3. **A site passes though the links in an embedded page were skipped.**
   - Input: home has `<object data="/o.html"></object>`, and `/o.html` links to `/gone`, a 404.
   - Right: exit 1, as with `<iframe>`, since a visitor sees that link and can click it. At the least, rules
     4 and 8 call for a line under NOT CHECKED, and no pass.
   - Got: exit 0, with no mention of `/o.html`. `<embed>` is the same.
4. **A link with a bare `%` passes, because another address is asked for.**
   - Input: `<a href="/50% off.pdf">`. The file is there, and the server answers 400 to a broken escape, as
     common ones do.
   - Right: list it, by rule 4. By the URL standard a browser asks for `/50%%20off.pdf`, and so gets the 400.
     I didn't run a browser.
   - Got: a request for `/50%25%20off.pdf`, and exit 0.
5. **An exclusion that isn't UTF-8 covers unrelated paths.**
   - Input: `--exclude /%E0%E4%EC%E8%ED` (админ in Windows-1251). Home links to `/%E0%EA%F6%E8%E8` (акции), a 404.
   - Right: exit 1, as without the option, since that path wasn't excluded.
   - Got: it's counted among the addresses "that you excluded", and the run exits 0.
6. **An empty `src` is called a dead link.**
   - Input: `<base href="/assets/"><img id="lightbox" src="">`, where the folder `/assets/` itself is a 404.
   - Right: exit 0. By the HTML standard, an empty `src` loads nothing.
   - Got: `/assets/` under DEAD LINKS, and exit 1.
7. **A path with `%C0` is never checked.**
   - Input: a link to `/%C0-propos` (À in Latin-1), which answers 200.
   - Right: ask for it, as for `/caf%E9`, and exit 0.
   - Got: no request, exit 3, and a reason that tells the user to "pass a name … through web.path_safe".

### For the owner to decide
I saw each of these. README.md, NOTES.md or a claim allows them, or they could fairly be wanted.

A site passes, with no warning, though:
- two pages send a visitor back and forth by `<meta>` refresh
- a dead link is in `<template shadowrootmode="open">`, which a browser shows without any script
- a dead link is on a page that's only named by `<link rel="alternate">` or `<link rel="next">`
- a PDF breaks off after its first byte, since a file's body isn't read.

A link that works, or may work, is called broken:
- With `--dead 403`, a 403 with `Retry-After` is dead on its first try, though that's a host limiting its rate.
- With `--dead 401`, a page that only needs a login is dead, and the reason doesn't say that none was given.
- `/s?q=café` on a Latin-1 page is asked for in UTF-8, and is dead if the server only knows `caf%E9`.
- `/two` redirects to `/t2`, and that to `/two?`, which works. It's called a loop.

Others:
- `--exclude /logout` doesn't stop a request for `/logout.php`, which matters in a signed-in crawl.
- Any exclusion on a host also hides a dead `/repo/..%2Fgone` there, with exit 0.
- A dead link to `/x?pw=PASSWORD` shows the password. The last ticket accepted that.
- `/F_(x)` and `/F_%28x%29` are asked for and listed as two destinations. So are `/i@2x.png` and
  `/i%402x.png`, and `?o'b` and `?o%27b`. NOTES.md doesn't list these among the spellings that differ.
- A host that answers 503 to everything costs 30 s for 40 links, so 2,000 would take 25 minutes.

## 2027-01-06, a second review, at 8220408
The code is the same, so the bugs above still stand. I read it, and ran the built program against loopback
servers, where the first review didn't look. What a browser does is from the standards as I know them, since I
ran none. I didn't try the ports 80 and 443.

These held up: https by TLS 1.2 and 1.3 and by IPv6, with a self-signed certificate, with a demand for a client's,
and to a plain http port; two logins through 300 redirects back and forth between the hosts, at 64 jobs; early
hints, odd headers and gzip in several members; a host that limits its rate, and one that drops every request for
4 s; SIGTERM during a pause; a full disk for the report; huge values for the options and for Retry-After; each
escaped byte in a query; a late `<meta charset>`; a tag with 200,000 attributes; 5,000 pictures by https (5 s);
and 4,000 pages that each link to all the others (27 s).

### Bugs, worst first
The numbers go on from those above.

8. **Retries on a chain of pages take minutes, whatever `--jobs` is.**
   - Input: home links to `/blog/1`, and each `/blog/N` to the next, up to 50. Each has a picture, `/thumb/N`,
     that answers 500 at once. Run with `--jobs 50`.
   - Right: a few seconds, since every page answers at once and nothing depends on the pictures. When one page
     links to the same 50 addresses, each gets its three tries and the run takes 6 s.
   - Got: the right report, after 300 s for 201 requests.
9. **A sound link to a host with escaped letters keeps the site from passing.**
   - Input: `<a href="https://m%C3%BCnchen.de/">`, as written by a tool that escapes whole addresses.
   - Right: one address at another host, and exit 0, as for `https://münchen.de/`. A browser takes them for the
     same, and by NOTES.md a host that's spelled with other letters counts as another host.
   - Got: "It can't be read as an address", and exit 3. A redirect to it is unsure too. `--exclude` refuses that
     host, so it can't be let off.
10. **An exclusion with an escaped `;` covers other paths.**
    - Input: `--exclude /wiki/Steins%3BGate`, escaped as README.md says. Home links to `/wiki/Steins`, a 404.
    - Right: exit 1, as without the option, since that path wasn't excluded. Or else refuse the exclusion.
    - Got: it's counted among the addresses "that you excluded", and the run exits 0. What's below it is
      covered too: `--exclude /a%3Bb` hides `/a/x`.
11. **After an `<svg>` with no end tag, scripts are read as HTML.**
    - Input: ``<button><svg><use href="#i"/></button><script>h=`<a href="${url}">x</a>`</script>``.
    - Right: exit 0, as with `</svg>`. In a browser `</button>` ends the icon, and by NOTES.md links inside a
      script aren't looked for.
    - Got: `/$%7Burl%7D` under DEAD LINKS, and exit 1.
    - It can hide a link too. If the script is `s.indexOf("<!--")`, a dead link after it is missed, with exit 0.
12. **Part of a `data:` picture in a `srcset` is called a dead link.**
    - Input: `<img src="/a.png" srcset="data:image/svg+xml,%3Csvg fill='rgb(1,2,3)'/%3E">`, where `/a.png` works.
    - Right: exit 0. The space spoils that entry, but a browser doesn't split at a comma inside brackets, and
      just loads `/a.png`.
    - Got: `/2,3)'/%3E` under DEAD LINKS, and exit 1.

Bug 7 is wider than it says. A path with `%C1` or `%00` isn't asked for either, and nor is `/a/.%2Fb` or
`/a/..%2Fb`, with no exclusion given.

### For the owner to decide
I saw each of these. README.md, NOTES.md or a claim allows them, or they could fairly be wanted.

A site passes, though:
- the `--docs` host got no request, because no link to it was found. The report doesn't mention that, so a
  misspelled `--docs`, or a menu that a script builds, leaves all of the documentation unchecked.
- the home page is empty, or is only a `<meta>` refresh to another host or an excluded path. By a 302, another
  host gives exit 2.
- a staging page, even home, sends visitors to itself on the live site by a `<meta>` refresh that names an alias.
  The report says nothing, where README.md has such a redirect as unsure.
- its links are `htps://x/a`, `localhost:8000/a`, `file:///C:/a.pdf` and `C:\a.pdf`. They aren't even counted.
- a dead link is on an XHTML page that's served as `application/xml`, or a UTF-16 page with no content type.

A request goes where the user may have meant to exclude:
- A query can't be excluded. `--exclude '/?action=logout'` is refused, in a message that also says to escape signs.
  `--exclude /%3Faction=logout` is then taken, and `/?action=logout` is still asked for.
- `/café` doesn't cover that name with a combining accent. `/İletişim` doesn't cover `/iletişim`, nor
  `/ορος.html` `/ΟΡΟΣ.html`, though letter case is otherwise ignored.

A link that works, or may work, keeps the site from passing:
- `/account#billing` redirects to a login page, and is called a missing anchor there.
- `<img src="#x">` and `<table background="#ffffff">` are called missing anchors.
- A feed or an SVG file with no content type is read as a page, and gives dead links or missing anchors.
- WordPress's `<link rel="pingback">`, which answers 405, is unsure. So are a redirect to `mailto:`, and a plain
  page with `Content-Encoding: none`.

Others:
- A server answers every path with a menu of `about/`, `blog/` and `contact/`. That's cut off after 313 requests.
  If the menu leaves out the link to the current page, as many do, it isn't recognized, and takes all 100,000.
- A login page that links to itself with an ever longer `?next=` gets a 414 before the series is cut off, so
  the site exits 3 even with `--endless /login`.
- Two links that redirect into one endless chain are listed as two loops.
- 3,000 source listings, each with a link on each of its 1,000 lines, take 1.5 GB.
