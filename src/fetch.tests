import system { FakeEnv }
import ./hosts { Host, HostNames }
import ./scope { Place }
import ./sites { at }

const html_type: [(Str, Str)] = [("content-type", "Text/HTML; charset=utf-8")]

fn fetch(written: Str, tries: Tries, logins: [Login] = [], dead: [DeadStatus] = []) -> Answer {
  hosts = HostNames(Host { name: "a.test" })
  fetcher = Fetcher {
    scope: Scope { hosts, exclusions: [Place.parse("/admin", hosts)] },
    origins: ["http://a.test", "https://a.test"],
    logins: copy logins,
    dead: copy dead,
    timeout: 5s,
    tries,
    max_page_bytes: 100,
  }

  fetcher.fetch(at(written))
}

// Returns the answer, how many requests it took, and how many seconds.
fn fetch_with(
  replies: [web.SendResult],
  written: Str = "http://a.test/",
  tries: Tries = 3,
  dead: [DeadStatus] = [],
) -> (Answer, Int, Int) {
  var http = web.FakeHttp { replies }
  start = Clock.monotonic()
  found = with web.Http = edit http { fetch(written, tries, dead: dead) }
  (found, http.sent.size, (Clock.monotonic() - start).seconds())
}

test "HTML is read, and anything else is a file" {
  expect fetch_with([web.reply(200, "<p id=a>", html_type)])
    == (:page(page.Page { anchors: Set.of(["a"]) }), 1, 0)
  expect fetch_with([web.reply(200, "<p id=a>", [("content-type", "text/plain")])]) == (:file, 1, 0)
}

test "the content type alone says what's a page" {
  (content_type, is_page) = each(
    ("text/html", true),
    ("application/xhtml+xml", true),
    ("Application/XHTML+XML ; charset=utf-8", true),
    ("application/xml", false),
    ("image/svg+xml", false),
    ("text/html-sandboxed", false),
    ("text/plain; was=text/html", false),
  )
  found = fetch_with([web.reply(200, "<p id=a>", [("content-type", content_type)])]).0
  expect found == if is_page { :page(page.Page { anchors: Set.of(["a"]) }) } else { :file }
}

test "what follows a tag that closes itself is read in XHTML, but not in HTML" {
  tag = each("script", "style", "title", "textarea", "iframe", "template")
  (content_type, anchors) = each(("application/xhtml+xml", 2), ("text/html", 0))
  source = "<{tag}/><p id='a'/><{tag} />é<p id='b'/>"
  found = fetch_with([web.reply(200, source, [("content-type", content_type)])]).0
  expect found is :page(got) and got.anchors.size == anchors
}

test "with no content type, the body decides" {
  expect fetch_with([web.reply(200, each("<p>", "\u{feff}\n<p>"))]).0 is :page(_)
  expect fetch_with([web.reply(200, each("%PDF <p>", ""))]).0 == :file
}

test "a page with no content type may arrive in pieces of any size" {
  body = "\u{feff}\n<p>".bytes
  expect may_be_html(body[..each(0..=body.size)])
}

test "a page is read in the charset that its server names" {
  head = web.Headers.of([
    ("content-type", "text/html; charset=koi8-r"),
    ("content-encoding", each("Identity", "")),
  ])
  reply = web.Response { status: 200, headers: head, body: concat(["<p id=", [0xC4, 0xC1], ">"]) }
  expect fetch_with([:response(reply)]).0 == :page(page.Page { anchors: Set.of(["да"]) })
}

test "a page in an unknown encoding is unsure" {
  reply = web.reply(200, "?", [("content-type", "text/html"), ("content-encoding", "br")])
  expect fetch_with([reply]) == (:unsure(:unknown_encoding), 1, 0)
}

test "a page is read though a proxy has repeated or added to its content type" {
  first = each("text/html, text/html", "text/plain")
  reply = web.reply(200, "<p id=a>", [("content-type", first), ("content-type", "text/html")])
  expect fetch_with([reply]).0 == :page(page.Page { anchors: Set.of(["a"]) })
}

test "an encoding counts though it isn't the first" {
  head = html_type + [("content-encoding", "identity"), ("content-encoding", "br")]
  expect fetch_with([web.reply(200, "?", head)]).0 == :unsure(:unknown_encoding)
}

// A list of values may be sent on one line or on several, and means the same (RFC 9110, 5.3).
fn fetch_listing(name: Str, values: [[u8]], other_lines: Str, body: [u8]) -> Answer {
  separator = each(", ", "\r\n{name}: ")
  head = concat([other_lines, "{name}: ", values.join(separator.bytes), "\r\n"])
  fetch_with([:response(web.Response { status: 200, headers: web.Headers { head }, body })]).0
}

type SentType = html | picture | empty | any | unknown | garbled

table SentType.bytes(self) -> Str {
  :html    => "text/html"
  :picture => "image/png"
  :empty   => ""
  :any     => "*/*"
  :unknown => "unknown/unknown"
  :garbled => "; charset=utf-8"
}

test "the last content type that says anything decides, or else the body" (sent: [SentType; 3]) {
  body = each("<p>", "words")
  is_page = match sent.last_where(it => it is :html | :picture) {
    some(last) => last == :html
    none => body == "<p>"
  }

  found = fetch_listing("content-type", sent.map(it => it.bytes().bytes), "", body)
  expect found == if is_page { :page(page.Page {}) } else { :file }
}

test "a charset is kept, whichever content type names it" {
  (plain, named) = ("text/html".bytes, "text/html; charset=koi8-r".bytes)
  values = each([plain, named], [named, plain])
  expect fetch_listing("content-type", values, "", concat(["<p id=", [0xC4, 0xC1], ">"]))
    == :page(page.Page { anchors: Set.of(["да"]) })
}

test "a page is unsure if any of its encodings is one that the client leaves" {
  odd = each(copy "br".bytes, copy "gzip".bytes, concat(["b", [0xE9]]))
  usual = each("identity", "gzip").bytes
  values = each([usual, odd[..]], [odd[..], usual])
  expect fetch_listing("content-encoding", values, "content-type: text/html\r\n", "?")
    == :unsure(:unknown_encoding)
}

test "a part of a page is unsure, but a part of a file will do" {
  expect fetch_with([web.reply(206, "<p></html>", html_type)]) == (:unsure(:partial_page), 1, 0)
  expect fetch_with([web.reply(206, "?", [("content-type", "video/mp4")])]).0 == :file
}

test "a page may be as large as the limit, and a file larger" {
  expect fetch_with([web.reply(200, "a".repeat(100), html_type)]).0 is :page(_)
  expect fetch_with([web.reply(200, "a".repeat(101), html_type)])
    == (:unsure(:page_too_large), 1, 0)
  expect fetch_with([web.reply(200, "a".repeat(101))]).0 == :file
}

test "nothing is sent to an address that's barred" {
  expect fetch_with([], "http://a.test/admin/x") == (:barred(:excluded), 0, 0)
  expect fetch_with([], "http://b.test/") == (:barred(:other_host), 0, 0)
}

test "brief trouble is waited out" {
  expect fetch_with([web.reply(503), :timed_out, web.reply(200)]) == (:file, 3, 6)
  expect fetch_with([web.reply(503), web.reply(404)]) == (:gone(404), 2, 2)
}

test "a page that isn't ready yet is asked for again" {
  waiting = web.reply(202, "<p>Please wait", html_type + [("retry-after", "5")])
  expect fetch_with([waiting, web.reply(200, "<p id=a>", html_type)])
    == (:page(page.Page { anchors: Set.of(["a"]) }), 2, 5)
}

test "every status is judged by what it says of the page" {
  status = u16(each(200..600))
  found = fetch_with([web.reply(status, "", html_type + [("location", "/b")])], tries: 1).0
  expect match status {
    202 | 408 | 425 | 429 | 500..=599 => found == :unsure(:busy(status))
    206 => found == :unsure(:partial_page)
    200..=299 => found is :page(_)
    301..=303 | 307 | 308 => found is :moved(_)
    401 => found == :unsure(:unauthorized(:none_for_site))
    404 | 410 => found == :gone(status)
    else => found == :unsure(:unclear(status))
  }
}

test "naming statuses as dead changes no other answer, and no request" {
  status = u16(each(200..600))
  reply = web.reply(status, "", html_type + [("location", "/b")])
  replies = [web.reply(503), reply, reply]
  (found, requests, seconds) = fetch_with(replies)
  expect fetch_with(replies, dead: [401, 403, 499])
    == (if status is 401 | 403 | 499 { :gone(status) } else { found }, requests, seconds)
}

fn refusals(status: u16, retry_after: Str) -> List<web.SendResult> {
  List.filled_by(3, _ => web.reply(status, "", [("RETRY-after", retry_after)]))
}

test "any 4xx with Retry-After is tried as a 429 is, unless it's a 401, 404 or 410" {
  status = u16(each(400..500))
  value = each("7", "61", "Wed, 21 Oct 2015 07:28:00 GMT", "soon", "")
  dead: List<DeadStatus> = if each(false, true) { [DeadStatus.of(status) else 403] } else { [] }
  (_, requests, seconds) = fetch_with(refusals(429, value))
  expect fetch_with(refusals(status, value), dead: dead) == match status {
    404 | 410 => (Answer.gone(status), 1, 0)
    401 => (:unsure(:unauthorized(:none_for_site)), 1, 0)
    else => (:unsure(:busy(status)), requests, seconds)
  }
}

test "lasting trouble is unsure" {
  expect fetch_with([:timed_out, :timed_out, web.reply(503)]) == (:unsure(:busy(503)), 3, 6)
}

test "the pause doubles, up to a minute" {
  replies = List.filled_by(8, _ => web.reply(503))
  expect fetch_with(replies, tries: 8) == (:unsure(:busy(503)), 8, 2 + 4 + 8 + 16 + 32 + 60 + 60)
}

test "an answer that won't change is asked for once" {
  expect fetch_with([web.reply(404)]) == (:gone(404), 1, 0)
  expect fetch_with([web.reply(403)]) == (:unsure(:unclear(403)), 1, 0)
}

test "Retry-After is obeyed" {
  expect fetch_with([web.reply(429, "", [("retry-after", "60")]), web.reply(200)]) == (:file, 2, 60)
  expect fetch_with([web.reply(429, "", [("retry-after", "61")])]) == (:unsure(:busy(429)), 1, 0)
}

// Returns the answer, and the credentials of each request.
fn fetch_signed_in(written: Str, replies: [web.SendResult]) -> (Answer, List<List<(Text, Text)>>) {
  var env = FakeEnv {}, http = web.FakeHttp { replies }
  env.vars["PASSWORD"] = "secret"
  given = with Env = edit env { Login(Host { name: "a.test" }, "a.test", "ann", "PASSWORD") }
  found = with web.Http = edit http { fetch(written, 3, [given]) }
  (found, http.sent.map(request => request.secrets))
}

test "each try carries the login, and a 401 ends them" {
  signed: List<(Text, Text)> = [("authorization", "Basic [REDACTED]")]
  expect fetch_signed_in("https://bob:other@a.test/", [web.reply(503), web.reply(401)])
    == (:unsure(:unauthorized(:sent)), [signed, signed])
}

test "a request by plain http to another machine is made without the login" {
  expect fetch_signed_in("http://a.test/", [web.reply(200)]) == (:file, [[]])
  expect fetch_signed_in("http://a.test/", [web.reply(401)])
    == (:unsure(:unauthorized(:held_back)), [[]])
}
