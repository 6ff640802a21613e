// Recognizes pages that a site may be making up without end.
//
// Many alike pages aren't a trap: a shop's listing may link to thousands of products. The sign of
// one is that alike pages lead to each other, as each month of a calendar does to the next.
import ./address { Address }
import ./page { Page }

// - `alike`: addresses that fit this pattern, such as calendars, filters and session ids.
// - `nested`: copies of a page in ever deeper folders at this origin. A server makes those if it
//   answers every path with one page that has relative links.
// - `far`: pages so many clicks from home that they're unlikely to be real.
pub type Series = alike(pattern: Text) | nested(origin: Text) | far

pub const far_clicks = 1000

// What's compared between pages.
pub type Look { origin: Text, folder: Text, pattern: Text, links_below: List<Text> }

pub fn Look.new(location: Address, found: Page) -> Look {
  Look {
    origin: location.origin(),
    folder: location.folder(),
    pattern: pattern(location),
    links_below: links_below(location, found),
  }
}

// Returns the series that this page continues, if any. `path` has the pages that lead to it, home
// first.
pub fn Look.series(self, path: [read Look]) -> Series? {
  parent = try path.last()
  if @folder != parent.folder
      and not @links_below.is_empty()
      and @links_below == parent.links_below {
    return :nested(@origin)
  }

  if path.any(earlier => earlier.pattern == @pattern) { return :alike(@pattern) }
  if path.size > far_clicks { :far } else { none }
}

// Puts a star for the query, and for each part of the path that has a digit.
fn pattern(location: Address) -> Text {
  parts = location.path.split('/').map(part => if has_digit(part) { "*" } else { part })
  query = if location.query.is_empty() { "" } else { "?*" }
  location.origin() + parts.join("/") + query
}

// The digits of an escape don't count, or all names in Greek or Chinese would be alike.
fn has_digit(part: Str) -> Bool {
  (part.bytes.percent_decode() else panic("an address has only whole escapes")).any(
    byte => byte.is_digit()
  )
}

// The page's links into the folders below its own, as they'd be written from there.
fn links_below(location: Address, found: Page) -> List<Text> {
  folder = location.folder()
  var below = List<Text>()
  for reference in found.references {
    if reference.use is :clicked
        and reference.link.address.host == location.host
        and reference.link.address.path.strip_prefix(folder) is some(rest)
        and rest.has('/') {
      below.push(rest)
    }
  }

  below
}
