// Signs in to a permitted host by HTTP Basic. The HTTP client reads each password by itself, so the
// program never has one as text.
import settings
import system
import web
import ./address { Address }
import ./hosts { Host, HostNames }

// The client ties a credential to one origin, so each scheme has its own.
pub type Login { pub readonly host: Host, by_https: web.Auth, by_http: web.Auth? }
  claim (@by_http is not none) == is_loopback(@host.name)

// Whether a request carries a login, or why it doesn't.
pub type SignIn = sent | held_back | none_for_site | none_for_docs

// The reason never has the user name or the password, since one may have been typed with the other.
pub type BadLogin { pub reason: Text }

// `written` is the option's value that `host` was read from. `variable` holds the password.
pub fn Login.new(host: Host, written: system.Setting, user: Str, variable: Literal) -> Login {
  claim if succeeds { result.host == host }

  if user.is_empty() or user.has(':') {
    fail BadLogin {
      reason: "a user name can't be empty or have a colon. The password goes in {variable}",
    }
  }

  by_https = credential("https://{written}", user, variable)
  by_http: web.Auth? = if is_loopback(host.name) {
    credential("http://{written}", user, variable)
  } else {
    none
  }

  Login { host, by_https, by_http }
}

fn credential(origin: system.Setting, user: Str, variable: Literal) -> web.Auth {
  base = settings.parse_url(origin) else fail BadLogin { reason: "its host can't be read" }
  web.basic_from_env(user, variable, base) catch e {
    fail BadLogin { reason: e.operator_message() }
  }
}

// Puts quotes around text that may have a login. A password may have any sign, even a / or an @, so
// all before the last @ is left out.
pub fn quote_without_login(written: Str) -> Text {
  if written.cut_last('@').1 is some(rest) { "\"...@{rest}\"" } else { "\"{written}\"" }
}

// Whether a request to this host stays on this machine.
pub fn is_loopback(name: Str) -> Bool {
  match Url.host_kind(name) {
    some(:v4(number)) => (number >> 24) == 127
    else => name is "localhost" | "[::1]"
  }
}

// Returns what a request for this address signs in with, if anything.
pub fn credential_for(logins: [Login], target: Address) -> read web.Auth? {
  // A login goes with every request to its host, but never unencrypted over a network.
  claim (result is not none)
    == (any given in logins { given.host.serves(target) } and is_private_way_to(target))

  // It goes to no other host.
  claim if result is some(sent) {
    any given in logins {
      given.host.serves(target)
        and (identical(sent, given.by_https) or identical(some(sent), given.by_http))
    }
  }

  login = try logins.first_where(given => given.host.serves(target))
  match target.scheme {
    :https => login.by_https
    :http => login.by_http
  }
}

// `target` is on one of the permitted hosts in `names`.
pub fn sign_in_at(logins: [Login], names: HostNames, target: Address) -> SignIn {
  // A login is only said to be held back if there is one, and it would have gone unencrypted.
  claim (result == :sent) == (credential_for(logins, target) is not none)
  claim (result == :held_back)
    == (any given in logins { given.host.serves(target) } and not is_private_way_to(target))

  if credential_for(logins, target) is not none { return :sent }
  if logins.any(given => given.host.serves(target)) { return :held_back }
  if names.site.serves(target) { :none_for_site } else { :none_for_docs }
}

pub spec fn is_private_way_to(target: Address) -> Bool {
  target.scheme == :https or is_loopback(target.host)
}
