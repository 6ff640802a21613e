// Recognizes pages that a site may be making up without end.
//
// Many alike pages aren't a trap: a shop's listing may link to thousands of products. The sign of
// one is that alike pages lead to each other, as each month of a calendar does to the next.
import ./address { Address }
import ./page { Page }

// - `alike`: addresses that fit this pattern, such as calendars, filters and session ids.
// - `nested`: copies of a page in ever deeper folders at this origin. A server makes those if it
//   answers every path with one page that has relative links.
// - `far`: pages so many clicks from home that they're unlikely to be real.
pub type Series = alike(pattern: Text) | nested(origin: Text) | far

pub const far_clicks = 1000

// A step down is only recognized in a link that has no more ../ than this.
const max_ups = 8

// What's compared between pages.
pub type Look { origin: Text, pattern: Text, repeats_step_down: Bool }

// `from` is the page that linked to this one.
pub fn Look.new(location: Address, found: Page, from: read Address?) -> Look {
  Look {
    origin: location.origin(),
    pattern: pattern(location),
    repeats_step_down: from is some(parent) and repeats_step_down(parent, location, found),
  }
}

// Returns the series that this page continues, if any. `path` has the pages that lead to it, home
// first.
pub fn Look.series(self, path: [read Look]) -> Series? {
  // Once proves little, since a project's folder often holds another of the same name.
  if @repeats_step_down and path.any(earlier => earlier.repeats_step_down) {
    return :nested(@origin)
  }

  if path.any(earlier => earlier.pattern == @pattern) { return :alike(@pattern) }
  if path.size > far_clicks { :far } else { none }
}

// Puts a star for the query, and for each part of the path that has a digit.
fn pattern(location: Address) -> Text {
  parts = location.path.split('/').map(part => if has_digit(part) { "*" } else { part })
  query = if location.query.is_empty() { "" } else { "?*" }
  location.origin() + parts.join("/") + query
}

// The digits of an escape don't count, or all names in Greek or Chinese would be alike.
fn has_digit(part: Str) -> Bool {
  decoded =
    part.bytes.percent_decode() else panic("a path with a bare % is never fetched as a page")
  decoded.any(byte => byte.is_digit())
}

// Whether the page is in a deeper folder than its parent, and links on down by the same step.
fn repeats_step_down(parent: Address, location: Address, found: Page) -> Bool {
  from = parent.folder()
  to = location.folder()
  if to.count("/") <= from.count("/") { return false }

  next = same_step_again(from, to)
  found.references.any(reference => {
    target = reference.link.address
    reference.use is :clicked
      and target.host == location.host
      and next.any(folder => leads_into(target.path, folder))
  })
}

// Where each relative link that leads from one folder to the other would lead from there. From
// /a/ to /a/b/, those are b/ and ../a/b/, which lead on to /a/b/b/ and /a/a/b/.
fn same_step_again(from: Str, to: Str) -> List<Text> {
  var next = List<Text>(), above_from = from, above_to = to
  for _ in 0..=max_ups {
    if to.strip_prefix(above_from) is some(down) { next.push(above_to + down) }
    above_from = folder_above(above_from) else break
    above_to = folder_above(above_to) else break
  }

  next
}

fn folder_above(folder: Str) -> Str? { folder[..(try folder.trim_suffix("/").find_last('/')) + 1] }

// A server tends to redirect a folder's name to the folder.
fn leads_into(path: Str, folder: Str) -> Bool {
  path == folder.trim_suffix("/") or (path.strip_prefix(folder) is some(name) and not name.has('/'))
}
