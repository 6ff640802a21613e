// The places that a user names, and which addresses may be requested: those on a permitted host
// that no exclusion covers.
import unicode
import ./address { Address }
import ./hosts { Host, HostNames }

// A path and everything below it, on some of the permitted hosts. `names` are the path's parts, in
// the form that `path_names` gives. With none, it's the whole of each host.
pub data Place { hosts: List<Host>, names: List<Text> }

pub data Scope { hosts: HostNames, exclusions: List<Place> }

pub type Barrier = other_host | excluded

// A place that would match less than its author meant is refused.
pub type BadPlace = not_plain | unknown_host

// `option` is the one that the place was given to.
pub fn BadPlace.message(self, option: Str) -> Text {
  match self {
    :not_plain => "it has to be one plain path, with no list, pattern, query or .. in it. Repeat {option} for more, and escape a sign that's part of a name, as in %2C or %20"
    :unknown_host => "it names neither of the permitted hosts, and a path has to begin with /"
  }
}

// Reads /PATH, HOST or HOST/PATH, where HOST may be an alias. A scheme before it is ignored.
pub fn Place.parse(written: Str, known: HostNames) -> Place {
  lowered = written.trim().lower_ascii()
  rest = lowered.strip_prefix("https://") else lowered.strip_prefix("http://") else lowered
  (authority, path) = rest.cut('/')
  names = path_names(path else "")
  if names.has("..") or not is_plain(path else "") { fail BadPlace.not_plain }
  if lowered.starts_with("/") and not lowered.starts_with("//") {
    return Place { hosts: known.permitted(), names }
  }

  named = known.named_by(Host.parse(authority) else fail BadPlace.unknown_host)
  if named.is_empty() { fail BadPlace.unknown_host }
  Place { hosts: named, names }
}

const usual_signs = ascii_set("-._~%/@:+=&!'()")

// Any other sign is likelier to mark a list or a pattern, and so is the colon in /a:/b.
fn is_plain(path: Str) -> Bool {
  not path.contains(":/")
    and path.bytes.all(
      byte => byte >= 0x80 or byte.is_letter() or byte.is_digit() or usual_signs.has(byte)
    )
}

// Returns why the address mustn't be requested, or none if it may be.
pub fn Scope.barrier(self, target: Address) -> Barrier? {
  // An address is open just when it's on a permitted host, and no exclusion covers it.
  claim (result is none) == @allows(target)

  if not @hosts.permits(target) { return :other_host }
  if @exclusions.any(exclusion => exclusion.covers(target)) { return :excluded }
  none
}

// The docs host, which has to get a request, unless it's the site's own or all of it is excluded.
pub fn Scope.required_docs(self) -> Host? {
  // A docs host of its own is only let off if each of its addresses is on a host that's excluded
  // whole.
  claim if @hosts.docs is some(given) and not given.overlaps(@hosts.site) {
    result == given or every target: Address {
      if given.serves(target) {
        any place in @exclusions { place.names.is_empty() and is_on(place.hosts, target) }
      }
    }
  }

  docs = try @hosts.separate_docs()
  is_excluded = @exclusions.any(place => place.names.is_empty() and place.hosts.has(docs))
  if is_excluded { none } else { docs }
}

pub spec fn Scope.allows(self, target: Address) -> Bool {
  is_on(@hosts.permitted(), target)
    and every exclusion in @exclusions { not exclusion.covers(target) }
}

// Servers differ in whether they drop a ;parameter before or after they decode a path, so either
// reading is enough.
fn Place.covers(self, target: Address) -> Bool {
  // Nothing at or below an excluded path is left open, on any host that the exclusion is for. With
  // no names, that's the whole host.
  claim if is_on(@hosts, target) and is_at_or_below(path_names(target.path), @names) { result }

  if not @hosts.any(host => host.serves(target)) { return false }

  @covers_names(path_names(target.path))
    or @covers_names(path_names(without_parameters(target.path)))
}

// An exclusion covers a path that might lead into its place, but one that hides a .. might as well
// lead out of it. So that's only sure to be in a place that's a whole host.
pub fn Place.surely_holds(self, target: Address) -> Bool {
  claim result
    == (is_on(@hosts, target)
      and (is_at_or_below(path_names(target.path), @names)
        or is_at_or_below(path_names(without_parameters(target.path)), @names))
      and (@names.is_empty() or not hides_dots(target.path)))

  @covers(target) and (@names.is_empty() or not hides_dots(target.path))
}

fn hides_dots(path: Str) -> Bool {
  path_names(path).has("..") or path_names(without_parameters(path)).has("..")
}

spec fn is_on(named: [Host], target: Address) -> Bool {
  any host in named {
    host.name == target.host and target.port == (host.port else target.scheme.default_port)
  }
}

spec fn is_at_or_below(names: [Text], top: [Text]) -> Bool {
  top.size <= names.size and every at in 0..top.size { names[at] == top[at] }
}

// A .. that's still there was hidden by an escape or a parameter, and could lead anywhere.
fn Place.covers_names(self, names: [Text]) -> Bool {
  names.has("..") or names.first_items(@names.size) == @names
}

// Splits a path as the most forgiving server would. It undoes every escape, ignores letter case,
// takes a backslash for a slash, and drops ;parameters and empty parts.
fn path_names(path: Str) -> List<Text> {
  plain = unicode.lower(decode_fully(path).utf8_lossy()).replace("\\", "/")
  var names = List<Text>()
  for name in without_parameters(plain).split('/') {
    if name != "" and name != "." { names.push(name) }
  }

  names
}

fn without_parameters(path: Str) -> Text { path.split('/').map(part => part.cut(';').0).join("/") }

// Also decodes the escapes that decoding makes, as a proxy and the server behind it might.
fn decode_fully(path: Str) -> List<u8> {
  var decoded = List<u8>()
  for byte in path.bytes {
    decoded.push(byte)
    while address.escape_at(decoded, decoded.size - 3) is some(meant) {
      decoded.truncate(decoded.size - 3)
      decoded.push(meant)
    }
  }

  decoded
}
