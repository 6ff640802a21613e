// Web addresses in a form that has one spelling, so that `==` says whether two links lead to the
// same place.
import addr { Addr }
import url

part proofs/address

pub table Scheme | default_port: u16 {
  http           | 80
  https          | 443
}

// The host is in lower case. The path begins with a slash and has no dot segments. The query has no
// question mark, and is empty if there's none. Only the path may have a bare %, which is one
// without two hex digits after it.
pub type Address {
  pub readonly scheme: Scheme,
  pub readonly host: Text,
  pub readonly port: u16,
  pub readonly path: Text,
  pub readonly query: Text,
}

// The fragment is what follows the `#`, as it was written. It's none if there's no `#`.
pub data Link { address: Address, fragment: Text? = none }

// What an href can name. mailto: and data: are examples of another scheme.
pub type Target = web(Link) | other_scheme | malformed

const unreserved =
  ascii_set_where(c => c is 'a'..='z' | 'A'..='Z' | '0'..='9' | '-' | '.' | '_' | '~')

// A server may tell these from their escapes, as it does / from %2F, so both forms are kept.
const reserved = ascii_set("!$&'()*+,/:;=?@[]")
const scheme_bytes = ascii_set_where(c => c is 'a'..='z' | 'A'..='Z' | '0'..='9' | '+' | '-' | '.')
const spaces_and_controls = ascii_set_where(c => c <= ' ')
const tabs_and_newlines = ascii_set("\t\r\n")

// Reads a whole http or https address.
pub fn parse(written: Str) -> Address? {
  if read_target(written, none) is :web(link) { link.address } else { none }
}

// Reads an href or a Location header as a browser would, on the page at this address.
pub fn Address.resolve(self, written: Str) -> Target { read_target(written, self) }

// The same path and query at another origin.
pub fn Address.on_host(self, scheme: Scheme, host: Str, port: u16?) -> Address {
  Address { ..self, scheme, host, port: port else scheme.default_port }
}

pub fn Address.has_bare_percent(self) -> Bool { has_bare_percent(@path) }

pub fn Address.with_percents_escaped(self) -> Address {
  Address { ..self, path: normalize_escapes(@path) }
}

pub fn Address.text(self) -> Text { @origin() + @path_and_query() }

pub fn Address.origin(self) -> Text { "{@scheme.name}://{@host_and_port()}" }

pub fn Address.host_and_port(self) -> Text {
  if @port == @scheme.default_port { @host } else { "{@host}:{@port}" }
}

pub fn Address.path_and_query(self) -> Text {
  if @query.is_empty() { @path } else { "{@path}?{@query}" }
}

// The path as far as its last slash, which is where a relative link starts from.
pub fn Address.folder(self) -> Text { "{@path.cut_last('/').0}/" }

// With no base, only a whole address can be read.
pub fn read_target(written: Str, base: read Address?) -> Target {
  cleaned = written.trim_chars(spaces_and_controls).split_in(tabs_and_newlines).list().join("")
  (before_fragment, fragment) = cleaned.cut('#')
  (location, query) = before_fragment.cut('?')
  (scheme_name, rest) = cut_scheme(location)

  var scheme = base?.scheme
  if scheme_name is some(name) {
    scheme = Scheme.from_name(name.lower_ascii()) else return :other_scheme
  }

  address = locate(base, scheme else return :malformed, rest.replace("\\", "/"), query)
    else return :malformed
  :web(Link { address, fragment })
}

fn cut_scheme(location: Str) -> (Str?, Str) {
  (name, some(rest)) = location.cut(':') else return (none, location)
  is_scheme = name.get(0) is some(first)
    and first.is_letter()
    and name.bytes.all(byte => scheme_bytes.has(byte))
  if is_scheme { (name, rest) } else { (none, location) }
}

// `rest` is what comes between the scheme and the query.
fn locate(base: read Address?, scheme: Scheme, rest: Str, query: Str?) -> Address? {
  own_query = query.map(written => normalize_escapes(written))
  if base is some(page) and page.scheme == scheme and not rest.starts_with("//") {
    if rest.is_empty() { return Address { ..page, query: own_query else page.query } }

    path = if rest.starts_with("/") { rest } else { page.folder() + rest }
    return Address { ..page, path: normalize_path(path), query: own_query else "" }
  }

  (authority, path) = rest[rest.skip(0, "/")..].cut('/')
  (host, port) = try parse_host(authority.cut_last('@').1 else authority)
  Address {
    scheme,
    host,
    port: port else scheme.default_port,
    path: normalize_path("/{path else ""}"),
    query: own_query else "",
  }
}

// Reads HOST or HOST:PORT.
pub fn parse_host(written: Str) -> (Text, u16?)? {
  // A name such as münchen.de is kept as it is. It's a sound link, though never to a permitted
  // host.
  if Url.split_host_port(written) is some((name, port)) and Url.host_kind(name) is some(:unicode) {
    return (name.lower_ascii(), port.map(number => u16(number)))
  }

  whole = "http://{written}"
  parts = try url.parse(whole)
  if parts != url.Parts { ..parts, userinfo: none, path: "", query: none, fragment: none } {
    return none
  }

  name = try parts.normalized_host()
  if Url.host_kind(name) is some(:v6(high, low)) { return ("[{Addr.v6(high, low)}]", parts.port) }
  (name, parts.port)
}

fn normalize_path(path: Str) -> Text {
  if not has_bare_percent(path) { return url.remove_dot_segments(normalize_escapes(path)) }
  url.remove_dot_segments(path.split('/').map(name => normalize_name(name)).join("/"))
}

// A browser leaves a bare % as it is. The escapes beside one are left too, since undoing them could
// make it look like an escape, as in %%32%35.
fn normalize_name(name: Str) -> Text {
  if not has_bare_percent(name) { return normalize_escapes(name) }
  escape_bytes(name, byte => not (byte == '%' or unreserved.has(byte) or reserved.has(byte)))
}

fn has_bare_percent(text: Str) -> Bool {
  for at, byte in text.bytes {
    if byte == '%' and escape_at(text, at) is none { return true }
  }

  false
}

// Escapes just the bytes that need it, in upper case (RFC 3986, section 6.2.2).
pub fn normalize_escapes(written: Str) -> Text {
  // The result depends only on what's meant, and not on how that was escaped.
  claim result.bytes == spelling_of(meaning(written))

  var normal = "", at = 0
  while at < written.size {
    invariant 0 <= at <= written.size
    invariant normal.bytes + spelling_of(meaning(written.bytes[at..]))
      == spelling_of(meaning(written))

    spec before = normal
    spec unit = first_unit(written.bytes[at..])
    escaped = escape_at(written, at)
    byte = escaped else written[at]
    if unreserved.has(byte) or (escaped is none and reserved.has(byte)) {
      normal.push_char(Char(byte))
    } else {
      normal.add("%{byte.hex(2).upper_ascii()}")
    }

    prove normal.bytes == before.bytes + spelled(unit)
    at += if escaped is none { 1 } else { 3 }
  }

  normal
}

// `needs_escape` has to choose every byte that isn't ASCII.
pub fn escape_bytes(bytes: [u8], needs_escape: fn(u8) -> Bool) -> Text {
  var escaped = ""
  for byte in bytes {
    if needs_escape(byte) {
      escaped.add("%{byte.hex(2).upper_ascii()}")
    } else {
      escaped.push_char(Char(byte))
    }
  }

  escaped
}

// Returns the byte that's meant if an escape such as %2F begins at this offset.
pub fn escape_at(text: [u8], at: Int) -> u8? {
  ['%', high, low] = try text.slice(at, at + 3) else return none
  u8((try high.to_digit(16)) * 16 + (try low.to_digit(16)))
}
