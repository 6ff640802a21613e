import ./hosts { Alias, Host }
import ./sites { at, link, moved }

fn staging() -> HostNames {
  site = Host { name: "a.test" }
  var names = HostNames(site, scheme: :http)
  names.add(Alias { name: Host { name: "live.test" }, host: site })
  names
}

fn judged(call: web.SendResult, dead: [DeadStatus] = []) -> Answer {
  of_failed_call(at("/a/~b"), call, 2s, staging(), :sent, dead)
}

fn redirected(status: u16, to: Str) -> Answer { judged(web.reply(status, "", [("Location", to)])) }

expect judged(web.reply(each(404, 410))) is :gone(_)
expect judged(:truncated(404, :ended_early)) == :gone(404)
expect judged(web.reply(each(408, 425, 429, 500, 503, 522, 599))) is :unsure(:busy(_))
expect judged(web.reply(each(300, 304, 400, 403, 407, 451, 999))) is :unsure(:unclear(_))
expect judged(each(web.reply(401), :truncated(401, :timed_out))) == :unsure(:unauthorized(:sent))
expect judged(:invalid("too long")) == :unsure(:cannot_ask("too long"))
expect judged(:not_sent(:tls_mismatch)) is :unsure(:cannot_ask(_))

test "a call that got no whole answer is unsure" {
  call: web.SendResult = each(
    :lost(:no_response),
    :truncated(200, :ended_early),
    :not_sent(:refused(:not_listening)),
    :not_sent(:refused(:no_such_host)),
  )
  expect judged(call) is :unsure(:no_answer(_))
}

test "a call that ran out of time says at what stage, and is worth another try" {
  (call, stage) = each(
    (web.SendResult.not_sent(:timed_out), Stage.connecting),
    (:timed_out, :waiting),
    (:truncated(301, :timed_out), :reading(301)),
    (:truncated(200, :stalled), :reading(200)),
    (:truncated(200, :out_of_time), :reading(200)),
  )
  expect judged(call) is :unsure(doubt) and doubt == :out_of_time(stage, 2s) and may_pass(doubt)
}

expect judged(:truncated(404, :timed_out)) == :gone(404)

test "a status that's named as dead is taken as a 404 is, even if its body breaks off" {
  status = u16(each(400, 401, 403, 404, 410))
  call = each(web.reply(status), :response(web.Response { status, truncated: true }))
  expect judged(call, [403, 401, 400, 403]) == :gone(status)
}

test "a refusal whose headers were dropped is only dead if it's a 404 or a 410" {
  (status, expected) = each(
    (u16(403), Answer.unsure(:busy(403))),
    (401, :unsure(:unauthorized(:sent))),
    (404, :gone(404)),
    (410, :gone(410)),
  )
  call: web.SendResult = each(:truncated(status, :timed_out), :too_large(status, :headers))
  expect judged(call, [401, 403]) == expected
}

expect judged(web.reply(304, "", [("retry-after", "1")])) == :unsure(:unclear(304))

test "an error status may be named as dead, unless it means busy" {
  refused = List.filled_by(1000, status => status).filter(status => DeadStatus.of(status) is none)
  expect refused.filter(status => 400 <= status <= 499) == [408, 425, 429]
  expect refused.size == 900 + 3
}

test "a redirect is resolved against the address that was asked for" {
  expect redirected(each(301, 302, 303, 307, 308), "c#d")
    == :moved(Redirect { to: link("/a/c#d"), written: "c#d" })
  expect redirected(302, "/a/~b") == moved("/a/~b")
  expect redirected(302, "/a/~b#c") == moved("/a/~b#c")
}

test "a redirect that isn't UTF-8 leads to the bytes that it names" {
  headers = web.Headers { head: concat(["location: /caf", [0xE9], "?a=b\r\n"]) }
  expect judged(:response(web.Response { status: 301, headers })) == moved("/caf%E9?a=b")
}

expect judged(web.reply(301)) == :unsure(:bad_redirect)

expect redirected(301, each("http://", "mailto:a@a.test", "/a/%7Eb", "/a/~b?"))
  == :unsure(:bad_redirect)

test "a redirect that names no address, or two, is unsure" {
  expect redirected(302, "") == :unsure(:bad_redirect)
  expect judged(web.reply(302, "", [("location", "/a"), ("location", "/b")]))
    == :unsure(:bad_redirect)
}

expect judged(web.reply(302, "", [("location", "/a"), ("Location", "/a")])) is :moved(_)

test "any Set-Cookie header counts, and no other" {
  (line, sets_cookie) = each(
    (concat(["SET-COOKIE: a=", [0xE9]]), true),
    (copy "set-cookie:".bytes, true),
    (copy "x-set-cookie: a=1".bytes, false),
  )
  headers = web.Headers { head: concat(["location: /c\r\n", line, "\r\n"]) }
  expect judged(:response(web.Response { status: 302, headers })) == moved("/c", sets_cookie)
}

expect redirected(301, "https://live.test/c?d#e")
  == :moved(Redirect { to: link("/c?d#e"), written: "https://live.test/c?d#e" })

test "a redirect back to its own address by an alias goes to the live site" {
  to = each("https://live.test/a/~b", "//LIVE.test/a/%7Eb", "http://live.test/a/~b?#c")
  found = judged(web.reply(302, "", [("location", to), (each("set-cookie", "x"), "id=1")]))
  expect found == :unsure(:goes_to_live_site) and not may_pass(:goes_to_live_site)
}

expect redirected(302, each("https://live.test/a/~b?c", "https://live.test/a/~b/")) is :moved(_)
