import system { FakeEnv }
import ./sites { at }

expect is_loopback(each("localhost", "127.0.0.1", "127.255.0.9", "[::1]"))

expect not is_loopback(
  each("a.test", "a.localhost", "localhost.test", "127.0.0.1.test", "128.0.0.1", "0.0.0.0", "[::2]")
)

// Returns the origin that the credential for this address is tied to.
fn origin_signed_in_to(written: system.Setting, target: Str) -> Text? {
  var env = FakeEnv {}
  env.vars["PASSWORD"] = "secret"
  host = Host.parse(written) else panic("it's a host")
  given = with Env = edit env { Login(host, written, "ann", "PASSWORD") }
  credential_for([given], at(target))?.to
}

test "a login goes to its own host by https, and by http only on this machine" {
  expect origin_signed_in_to("A.test", "https://a.test/b") == "https://a.test:443"
  expect origin_signed_in_to("a.test:80", "https://a.test:80/") == "https://a.test:80"
  expect origin_signed_in_to("localhost", "http://localhost/") == "http://localhost:80"
  expect origin_signed_in_to("[::1]:81", "http://[::1]:81/") == "http://[::1]:81"

  expect origin_signed_in_to(
    "a.test",
    each("http://a.test/", "https://a.test:81/", "https://b.test/"),
  ) is none
  expect origin_signed_in_to("a.test:443", "http://a.test:443/") is none
  expect origin_signed_in_to("localhost:81", "http://localhost:82/") is none
}
