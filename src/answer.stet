// What came of asking for one address.
import web
import ./address { Address, Link }
import ./hosts { HostNames }
import ./login { SignIn }
import ./page { Page }
import ./scope { Barrier }

// A file is any success that isn't HTML. Nothing is asked of an address that's barred, or else has
// a bare % in its path, which one server refuses and another takes for %25.
pub type Answer =
  | page(Page)
  | file
  | moved(Redirect)
  | gone(status: u16)
  | unsure(Doubt)
  | barred(Barrier)
  | bare_percent

// `written` is the Location header that `to` was read from.
pub data Redirect { to: Link, written: Text, sets_cookie: Bool = false }

pub table Answer.took_request(self) -> Bool {
  :page(_) or :file or :moved(_) or :gone(_) or :unsure(_) => true
  :barred(_) or :bare_percent                              => false
}

// Why an answer doesn't settle whether an address works.
pub type Doubt =
  | busy(status: u16)
  | unclear(status: u16)
  | unauthorized(SignIn)
  | out_of_time(Stage, allowed: Duration)
  | no_answer(reason: Text)
  | cannot_ask(reason: Text)
  | bad_redirect
  | goes_to_live_site
  | page_too_large
  | partial_page
  | unknown_encoding

// How far a request had come. Reading is of the body, once the status is known.
pub type Stage = connecting | waiting | reading(status: u16)

// Whether an answer has a Retry-After header. It's unknown if the HTTP client dropped the headers.
type RetryAfter = absent | present | unknown

// A status that the user may say means gone. A busy answer is never more than unsure, so it isn't
// one.
pub type DeadStatus = u16 where 400 <= it <= 499 and not is_always_busy(it)

// Whether asking again might go better.
pub table may_pass(doubt: Doubt) -> Bool {
  :busy(_) or :out_of_time(_, _) or :no_answer(_)       => true
  :unclear(_) or :cannot_ask(_) or :bad_redirect        => false
  :unauthorized(_) or :goes_to_live_site                => false
  :page_too_large or :partial_page or :unknown_encoding => false
}

// Judges a call that didn't end in a whole success. `allowed` is the time that it had, and
// `sign_in` says whether it carried a login. `dead` has the statuses that count as a 404 does,
// unless they come with Retry-After.
pub fn of_failed_call(
  asked: Address,
  call: web.SendResult,
  allowed: Duration,
  names: HostNames,
  sign_in: SignIn,
  dead: [DeadStatus],
) -> Answer {
  // An address is dead just when its server says 404 or 410, or a status that the user named, with
  // no Retry-After.
  claim (result is :gone(_)) == says_gone(call, dead)

  // Whatever the user named, an error is never let off, and a success or a redirect is never dead,
  // which would hide what's beyond it.
  claim if sent_status(call) is some(status) {
    if status >= 400 { result is :gone(_) | :unsure(_) } else { result is not :gone(_) }
  }

  // A timeout or a busy answer is unsure, and is worth another try, whatever the user named.
  claim if call is :timed_out | :lost(_) or sent_status(call) is some(408 | 425 | 429 | 500..=599) {
    result is :unsure(doubt) and may_pass(doubt)
  }

  // So is any other refusal that may have asked us to come back, apart from a 404, 410 or 401.
  claim if sent_status(call) is some(status) and 400 <= status <= 499 and may_say_to_retry(call) {
    status is 401 | 404 | 410 or (result is :unsure(doubt) and doubt == :busy(status))
  }

  // A 401 is unsure and isn't worth another try, unless the user named it and it has no
  // Retry-After.
  claim if sent_status(call) == 401 and (may_say_to_retry(call) or not dead.has(401)) {
    result is :unsure(doubt) and doubt == :unauthorized(sign_in) and not may_pass(doubt)
  }

  // Only a redirect can be part of a loop.
  claim if result is :moved(_) { sent_status(call) is some(301..=303 | 307 | 308) }

  // A redirect to an alias is taken for one to its host.
  claim if result is :moved(redirect) { not names.is_alias(redirect.to.address) }

  // A redirect sets a cookie just if it has that header, whatever is in it.
  claim if result is :moved(redirect) {
    call is :response(response) and redirect.sets_cookie == response.headers.has("set-cookie")
  }

  // A failure never passes for a working address.
  claim result is not :page(_) and result is not :file

  match call {
    :response(response) if is_redirect(response.status) => of_redirect(asked, response, names)
    :response(response) => of_status(response.status, retry_after_in(response), sign_in, dead)
    :truncated(status, _) | :too_large(status, _) if status >= 400 =>
      of_status(status, :unknown, sign_in, dead)
    :not_sent(:timed_out) => :unsure(:out_of_time(:connecting, allowed))
    :timed_out => :unsure(:out_of_time(:waiting, allowed))
    :truncated(status, :timed_out | :stalled | :out_of_time) =>
      :unsure(:out_of_time(:reading(status), allowed))
    :invalid(reason) => :unsure(:cannot_ask(reason))
    :not_sent(cause) if cause.is_lasting() => :unsure(:cannot_ask(call.describe()))
    else => :unsure(:no_answer(call.describe()))
  }
}

pub spec fn sent_status(call: web.SendResult) -> u16? {
  match call {
    :response(response) => response.status
    :truncated(status, _) | :too_large(status, _) => status
    else => none
  }
}

pub spec fn says_gone(call: web.SendResult, dead: [DeadStatus]) -> Bool {
  sent_status(call) is some(status)
    and (status is 404 | 410
      or (not may_say_to_retry(call) and any named in dead { named == status }))
}

// It has a Retry-After header, or there's no telling.
spec fn may_say_to_retry(call: web.SendResult) -> Bool {
  if call is :response(response) { response.headers.has("retry-after") } else { true }
}

fn is_redirect(status: u16) -> Bool { status is 301 | 302 | 303 | 307 | 308 }

fn retry_after_in(response: web.Response) -> RetryAfter {
  if response.headers.has("retry-after") { :present } else { :absent }
}

fn is_always_busy(status: u16) -> Bool { status is 202 | 408 | 425 | 429 | 500..=599 }

fn may_be_busy(status: u16, retry_after: RetryAfter) -> Bool {
  is_always_busy(status) or (status is 400..=499 and retry_after is :present | :unknown)
}

fn of_status(status: u16, retry_after: RetryAfter, sign_in: SignIn, dead: [DeadStatus]) -> Answer {
  if status is 404 | 410 { return :gone(status) }

  is_busy = may_be_busy(status, retry_after)
  if not is_busy and dead.any(named => named == status) { return :gone(status) }
  if status == 401 { return :unsure(:unauthorized(sign_in)) }
  :unsure(if is_busy { :busy(status) } else { :unclear(status) })
}

fn of_redirect(asked: Address, response: web.Response, names: HostNames) -> Answer {
  sent = response.headers.bytes("location") else return :unsure(:bad_redirect)
  is_disputed =
    response.headers.raw().any(line => line.0.equals_no_case_ascii("location") and line.1 != sent)
  if sent.is_empty() or is_disputed { return :unsure(:bad_redirect) }

  // A browser sends other bytes back as they came. To replace them would ask for another address.
  location = copy sent.utf8() else address.escape_bytes(sent, byte => byte >= 0x80)
  :web(named) = asked.resolve(location) else return :unsure(:bad_redirect)
  link = names.meant_by(named)

  // Some hosts send every visitor to the live site, where the same address may well work.
  if link.address == asked and named.address != asked { return :unsure(:goes_to_live_site) }

  // A server that insists on another spelling, such as %7E for ~, would look like a loop. It isn't
  // one for a browser, which sends the spelling that it's given.
  spelling = location.cut('#').0
  is_respelled = spelling.ends_with("?") or address.normalize_escapes(spelling) != spelling
  if link.address == asked and is_respelled { return :unsure(:bad_redirect) }

  :moved(Redirect { to: link, written: location, sets_cookie: response.headers.has("set-cookie") })
}
