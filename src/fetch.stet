// Asks the servers. Every request that the program makes starts here.
import system
import tasks
import web
import extra/mime
import ./address { Address }
import ./answer { Answer, DeadStatus }
import ./login { Login }
import ./page
import ./scope { Scope }

pub type Tries = Int where 1 <= it <= 10

// `origins` are the permitted hosts as the HTTP client takes them, so it checks them too.
// `timeout` limits each try. A page has to fit in memory, and a server can send one that never
// ends. `dead` has the statuses that count as a 404 does, unless they come with Retry-After.
pub data Fetcher {
  scope: Scope,
  origins: List<Url>,
  logins: List<Login> = [],
  dead: List<DeadStatus> = [],
  timeout: Duration,
  tries: Tries,
  max_page_bytes: Int = 64 << 20,
}

type Attempt { answer: Answer, retry_after: Duration? = none }

// The client gives an https handshake no longer than this, whatever it's asked.
pub const longest_handshake = 25s

const first_pause = 2s
const longest_pause = 1m
const headers: [(Str, Str)] = [("user-agent", "linkcheck"), ("accept", "text/html,*/*;q=0.8")]

// Asks for an address, and asks again while its trouble may pass. It follows no redirect.
pub fn Fetcher.fetch(self, target: Address) -> Answer {
  // Each request is for this address, which the scope allows, and the client may not leave it.
  claim before web.send_listed(_, to, request, _, _) {
    @scope.allows(target) and to == web.full_url(target.text()) and request.max_redirects == 0
  }

  // No request goes to an alias, and no redirect is left naming one.
  claim before web.send_listed(_, _, _, _, _) { not @scope.hosts.is_alias(target) }
  claim if result is :moved(redirect) { not @scope.hosts.is_alias(redirect.to.address) }

  // Each request carries the login for this address, and no other.
  claim before web.send_listed(_, _, _, auth, _) {
    identical(auth, login.credential_for(@logins, target))
  }

  claim never uses web.Http.send except [web.send_listed]
  claim (result is :barred(_)) == not @scope.allows(target)

  // A path with a bare % is never asked for.
  claim before web.send_listed(_, _, _, _, _) { not target.has_bare_percent() }
  claim (result is :bare_percent) == (@scope.allows(target) and target.has_bare_percent())

  // An address is only dead if a call for it was refused for good.
  claim if result is :gone(_) {
    any answer.of_failed_call(asked, call, _, _, _, _) returned _ {
      asked == target and answer.says_gone(call, @dead)
    }
  }

  // An answer is what came of downloading this very address.
  claim match result {
    :page(_) | :file => any Fetcher.download(_, asked) returned found {
      asked == target and identical(found, result)
    }
    :gone(status) => any Fetcher.download(_, asked) failed call {
      asked == target and answer.sent_status(call) == status
    }
    :moved(_) => any Fetcher.download(_, asked) failed call {
      asked == target and answer.sent_status(call) is some(301..=303 | 307 | 308)
    }
    :unsure(_) | :barred(_) | :bare_percent => true
  }

  claim Fetcher.download.calls.size <= @tries

  if @scope.barrier(target) is some(barrier) { return :barred(barrier) }
  if target.has_bare_percent() { return :bare_percent }

  var pause = first_pause
  for _ in 1..@tries {
    attempt = @try_once(target)
    if not (attempt.answer is :unsure(doubt) and answer.may_pass(doubt)) { return attempt.answer }

    // If the server wants a longer rest than we can give, don't come back early.
    wait = max(pause, attempt.retry_after else 0s)
    if wait > longest_pause or tasks.sleep(wait) is not :woke { return attempt.answer }
    pause = min(pause * 2, longest_pause)
  }

  @try_once(target).answer
}

fn Fetcher.try_once(self, target: Address) -> Attempt {
  found = @download(target) catch call {
    retry_after = if call is :response(response) { response.retry_after(Clock.now()) } else { none }
    sign_in = login.sign_in_at(@logins, @scope.hosts, target)
    return Attempt {
      answer: answer.of_failed_call(target, call, @timeout, @scope.hosts, sign_in, @dead),
      retry_after,
    }
  }

  Attempt { answer: found }
}

// Uses GET even for a file, since many servers answer HEAD wrongly, but hangs up without reading
// it.
fn Fetcher.download(self, target: Address) -> Answer fails web.SendResult {
  // A page is only read once its body has ended. It has a known size just if the server marked that
  // end.
  claim before page.read(_, _, has_known_size, _, _) {
    last web.Call.next(ended, _) returned false
      and ended.response.status != 206
      and has_known_size == not ended.response.maybe_truncated
  }

  claim if succeeds and result is :page(found) {
    web.Call.next never failed and any page.read(location, _, _, _, names) returned got {
      location == target and names == @scope.hosts and identical(got, found)
    }
  }

  // A 202 is taken for neither a page nor a file.
  claim if succeeds {
    every web.open(_, _, _) returned opened { opened.response.status != 202 }
  }

  request = web.Request {
    headers,
    timeout: @timeout,
    max_body: system.no_limit,
    truncate_body: true,
    allow_close_delimited: true,
    decompress: true,
  }

  var call = web.open(request, @timeout, opening => @send(target, opening))

  // The server hasn't finished, and has sent a note in place of what was asked for.
  if call.response.status == 202 { fail web.SendResult.response(copy call.response) }

  content_type = content_type_of(call.response)
  is_untyped = content_type.is_empty()
  syntax = syntax_of(content_type) else return :file

  // The client only undoes gzip, and passes on any other encoding as it came.
  encoding = whole_header(call.response, "content-encoding").lower_ascii()
  if encoding[..] is not "" | "identity" | "gzip" { return :unsure(:unknown_encoding) }

  var body = List<u8>(), piece = List<u8>()
  while call.next(edit piece) {
    body.extend(piece)
    if is_untyped and not may_be_html(body) { return :file }
    if body.size > @max_page_bytes { return :unsure(:page_too_large) }
  }

  if is_untyped and body.is_empty() { return :file }

  // No range was asked for, but a faulty cache may pass on one that it holds.
  if call.response.status == 206 { return :unsure(:partial_page) }

  source = mime.decode_web_page_lossy(body, content_type)
  has_known_size = not call.response.maybe_truncated
  :page(page.read(target, source, has_known_size, syntax, @scope.hosts))
}

// The client mustn't follow a redirect by itself, since it doesn't know what's excluded.
fn Fetcher.send(self, target: Address, request: web.Request) -> web.SendResult {
  // Otherwise the client would give up on an https handshake after 10 s, whatever the timeout.
  network = web.Network { connect_timeout: @timeout }
  web.send_listed(
    @origins,
    web.full_url(target.text()),
    web.Request { ..request, max_redirects: 0 },
    login.credential_for(@logins, target),
    network,
  ) catch refusal {
    :invalid("{refusal}")
  }
}

// A header that's sent on several lines means the same as one that lists their values.
fn whole_header(response: web.Response, name: Str) -> Text {
  lines = response.headers.raw().filter(line => line.0.equals_no_case_ascii(name))
  lines.map(line => line.1.utf8_lossy()).join(", ")
}

// As in a browser, the last that names a type counts, and keeps a charset from an earlier one of
// that type. It's empty if none does.
fn content_type_of(response: web.Response) -> Text {
  var chosen = ""
  for value in whole_header(response, "content-type").split(',') {
    name = type_name(value)
    is_news = name != type_name(chosen) or value.lower_ascii().contains("charset")
    if names_a_type(name) and is_news { chosen = value.trim() }
  }

  chosen
}

fn type_name(content_type: Str) -> Text { content_type.cut(';').0.trim().lower_ascii() }

fn names_a_type(name: Str) -> Bool {
  name.count("/") == 1
    and name.find_in(ascii_set(` "*`)) is none
    and name is not "unknown/unknown" | "application/unknown"
}

// Returns none for what isn't a page. With no content type, it may be HTML.
fn syntax_of(content_type: Str) -> page.Syntax? {
  match type_name(content_type)[..] {
    "" | "text/html" => :html
    "application/xhtml+xml" => :xhtml
    else => none
  }
}

// With no content type, a browser goes by how the body begins.
fn may_be_html(body: [u8]) -> Bool {
  start = body.first_items(1024)
  if "\u{feff}".bytes.starts_with(start) { return true }  // The rest of the mark may be on its way.

  first = (start.strip_prefix("\u{feff}") else start).trim_start().first()
  first is none | some('<')
}
