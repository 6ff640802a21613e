// Finds the links and the anchors in a page's HTML.
import html
import ./address { Address, Link }
import ./hosts { HostNames }

// - `clicked`: a visitor gets to the page that it names, by following it or by being shown it in a
//   frame, an <object> or an <embed>.
// - `loaded`: the browser only fetches it, as it does a picture, a script or a <link>.
pub type Use = clicked | loaded

// In XHTML, any tag may close itself, as <script/> does. In HTML, that would leave the script open.
pub type Syntax = html | xhtml

pub data Reference { link: Link, use: Use }

// One way that a page writes an address.
pub data Spelling { address: Address, written: Text }

// `references` and `malformed` have no repeats. The report quotes the links that can't be asked
// for, so those are kept as they were written: in `malformed` if they aren't addresses, and in
// `bare_percents` if they're references whose path has a bare %. `is_whole` is false if the page's
// end may have been lost on the way.
pub data Page {
  references: List<Frozen<Reference>> = [],
  malformed: List<Text> = [],
  bare_percents: List<Frozen<Spelling>> = [],
  anchors: Set<Text> = Set(),
  is_whole: Bool = true,
}

// What a page's tags say, before its links are resolved. A <base> applies to earlier links too.
type Markup {
  base: Text? = none,
  links: Set<(Text, Use)> = Set(),
  anchors: Set<Text> = Set(),
  is_at_end_tag: Bool = false,
}

const spaces = ascii_set(" \t\n\r\u{c}")
const spaces_and_commas = ascii_set(" \t\n\r\u{c},")
const delay_enders = ascii_set(" \t\n\r\u{c},;")
const digits_and_dots = ascii_set("0123456789.")

// `has_known_size` says whether the server marked where the page ends. A link or a <base> that
// names an alias in `names` is read as the address that it stands for.
pub fn read(
  location: Address,
  source: Str,
  has_known_size: Bool,
  syntax: Syntax,
  names: HostNames,
) -> Page {
  // A page is whole just if its size was known, or it ends with </html>.
  claim result.is_whole == (has_known_size or read_markup(source, syntax).is_at_end_tag)
  claim identical(result.anchors, read_markup(source, syntax).anchors)

  claim every reference in result.references { not names.is_alias(reference.link.address) }

  markup = read_markup(source, syntax)
  base: Address? = match location.resolve(markup.base else "") {
    :web(link) => names.meant_by(link).address
    :malformed => location
    :other_scheme => none
  }

  var references = Set<Reference>(), malformed = Set<Text>(), bare_percents = List<Spelling>()
  for (written, use) in markup.links {
    invariant every reference in references { not names.is_alias(reference.link.address) }

    match address.read_target(written, base) {
      :web(named) => {
        link = names.meant_by(named)
        if link.address.has_bare_percent() {
          bare_percents.push(Spelling { address: link.address, written })
        }

        references.add(Reference { link, use })
      }
      :malformed => _ = malformed.add(written)
      :other_scheme => {}
    }
  }

  Page {
    references: references.map(reference => Frozen.of(reference)),
    malformed: malformed.keys(),
    bare_percents: bare_percents.map(spelling => Frozen.of(spelling)),
    anchors: markup.anchors,
    is_whole: has_known_size or markup.is_at_end_tag,
  }
}

// Most of a page's links are the menus that every page has, so a crawl keeps one copy of each.
pub type SharedReferences { references: Pool<Reference>, spellings: Pool<Spelling> }

pub fn SharedReferences.new() -> SharedReferences {
  SharedReferences { references: Pool {}, spellings: Pool {} }
}

pub fn Page.share_references(edit self, edit shared: SharedReferences) {
  claim identical(self, old self)

  shared.references.share(edit @references)
  shared.spellings.share(edit @bare_percents)
}

type Pool<T: Key + Copy + Owned> { known: Map<T, Frozen<T>> = Map() }
  claim every value, kept in @known { kept.value == value }

fn Pool.share(edit self, edit items: List<Frozen<T>>) {
  for edit item in items {
    own = copy item
    item = copy @known.get_or_insert(own.value, copy own)
  }
}

// Whether a browser finds a place to scroll to. It tries a fragment escaped and decoded.
pub fn Page.has_anchor(self, fragment: Str) -> Bool {
  name = anchor_name(fragment)
  @anchors.has(escaped_anchor_name(fragment))
    or @anchors.has(name)
    or name == ""
    or name.equals_no_case_ascii("top")
}

// Escapes just what a browser does in a fragment, and leaves the escapes that it has as they are.
pub fn escaped_anchor_name(fragment: Str) -> Text {
  address.escape_bytes(
    without_directive(fragment),
    byte => byte <= ' ' or byte > '~' or byte is '"' | '<' | '>' | '`',
  )
}

// Decodes a fragment.
pub fn anchor_name(fragment: Str) -> Text {
  escaped = address.normalize_escapes(without_directive(fragment))
  (escaped.bytes.percent_decode() else panic("every % begins an escape")).utf8_lossy()
}

// A :~:text= directive names words, and not an anchor.
fn without_directive(fragment: Str) -> Str { fragment.cut_text(":~:").0 }

fn read_markup(source: Str, syntax: Syntax) -> Markup {
  var markup = Markup {}, open_templates = 0, rest = source, tokens = html.tokenizer(source)
  while tokens.next() is some(token) {
    // A page may have another pasted into it, so </html> only marks its end if nothing follows.
    if not is_filler(token) {
      markup.is_at_end_tag = token is :end("html") and open_templates == 0
    }

    match token {
      // What's inside a template isn't part of the page until a script fills it in.
      :start(tag) => {
        if open_templates == 0 { markup.add_tag(tag) }

        is_closed = tag.is_self_closing and (tag.foreign or syntax == :xhtml)
        if tag.name == "template" and not is_closed { open_templates += 1 }
      }
      :end("template") if open_templates > 0 => open_templates -= 1
      :end(_) | :text(_) | :comment(_) => {}
    }

    // The tokenizer only knows HTML, which has no CDATA, and where a tag such as <script/> makes
    // text of all that follows. So in XHTML it begins afresh after each token.
    if syntax == :xhtml {
      rest = skip_cdata(rest[tokens.position..])
      tokens = html.tokenizer(rest)
    }
  }

  markup
}

fn skip_cdata(source: Str) -> Str {
  var rest = source
  while rest.starts_with("<![CDATA[") { rest = rest.cut_text("]]>").1 else "" }
  rest
}

table is_filler(token: html.Token) -> Bool {
  :comment(_)          => true
  :text(text)          => text.is_blank()
  :start(_) or :end(_) => false
}

fn Markup.add_tag(edit self, tag: html.Tag) {
  for (attribute, value) in tag.attributes {
    match (tag.name[..], attribute[..]) {
      (_, "id") | ("a", "name") => _ = @anchors.add(value)
      ("base", "href") if @base is none => @base = value
      ("a" | "area", "href")
        | ("a", "xlink:href")
        | ("iframe" | "frame" | "embed", "src")
        | ("object", "data") => @add_link(value, :clicked)
      ("link", "href") if not is_connection_hint(tag) => @add_link(value, :loaded)
      ("img" | "image" | "script" | "source" | "video" | "audio" | "track", "src")
        | ("image" | "feimage" | "script", "href" | "xlink:href")
        | ("body" | "table" | "thead" | "tbody" | "tfoot" | "tr" | "td" | "th", "background")
        | ("video", "poster") => @add_link(value, :loaded)
      ("input", "src") if has_value(tag, "type", "image") => @add_link(value, :loaded)
      // The page's own icons are often added by a script.
      ("use", "href" | "xlink:href") if not value.trim().starts_with("#") =>
        @add_link(value, :loaded)
      ("img" | "source", "srcset") | ("link", "imagesrcset") => for written in srcset_links(value) {
        @add_link(written, :loaded)
      }
      ("meta", "content") if has_value(tag, "http-equiv", "refresh") => {
        if refresh_link(value) is some(written) { @add_link(written, :clicked) }
      }
      else => {}
    }
  }
}

fn Markup.add_link(edit self, written: Str, use: Use) { @links.add((written, use)) }

fn has_value(tag: html.Tag, attribute: Str, value: Str) -> Bool {
  (tag.get(attribute) else "").equals_no_case_ascii(value)
}

// Such a <link> names a host to connect to early, and no document.
fn is_connection_hint(tag: html.Tag) -> Bool {
  (tag.get("rel") else "").lower_ascii().words().any(word => word is "preconnect" | "dns-prefetch")
}

// Reads a list such as "small.png 1x, large.png 2x". An address may have commas inside it.
fn srcset_links(srcset: Str) -> List<Str> {
  var links = List<Str>(), rest = srcset
  loop {
    rest = rest[rest.skip(0, spaces_and_commas)..]
    if rest.is_empty() { return links }

    end = rest.find_in(spaces) else rest.size
    links.push(rest[..end].trim_chars(","))
    rest = if rest[..end].ends_with(",") { rest[end..] } else { rest[end..].cut(',').1 else "" }
  }
}

// Reads the address in a value such as "0; url='next.html'".
fn refresh_link(content: Str) -> Str? {
  trimmed = content.trim()
  after_delay = trimmed[trimmed.skip(0, digits_and_dots)..]
  if after_delay.size == trimmed.size or after_delay.find_in(delay_enders) != 0 { return none }

  var rest = after_delay.trim()
  rest = (rest.strip_prefix(";") else rest.strip_prefix(",") else rest).trim()
  if rest.is_empty() { return none }
  if rest.cut('=') is (key, some(value)) and key.trim().equals_no_case_ascii("url") {
    rest = value.trim()
  }

  if rest.strip_prefix("'") is some(quoted) { return quoted.cut('\'').0 }
  if rest.strip_prefix(`"`) is some(quoted) { return quoted.cut('"').0 }
  rest
}
