import ./hosts { Alias, Host }
import ./sites { at, no_aliases }

fn page_of(source: Str, has_known_size: Bool = true) -> Page {
  read(at("http://a.test/b/"), source, has_known_size, :html, no_aliases)
}

fn page_at(location: Str, source: Str, names: HostNames = no_aliases) -> Page {
  read(at(location), source, true, :html, names)
}

fn paths(source: Str, use: Use) -> List<Text> {
  page_of(source).references.filter(it => it.use == use).map(it => it.link.address.path_and_query())
}

test "links are found however the HTML is written" {
  source = `<A HREF=one><area href='two?a&amp;b'><iframe src="/three"></iframe><a href=./one><a>`
  expect paths(source, :clicked) == ["/b/one", "/b/two?a&b", "/three"]
}

// The lists are from the standards and not from the code: HTML's index of attributes, its obsolete
// features that browsers still load, and the SVG elements that may name another file.
test "each attribute that names an address is followed, if a browser would follow it" {
  (start, use) = each(
    ("a href", some(Use.clicked)),
    ("area href", :clicked),
    ("iframe src", :clicked),
    ("frame src", :clicked),
    ("embed src", :clicked),
    ("object data", :clicked),
    ("link href", :loaded),
    ("link imagesrcset", :loaded),
    ("img src", :loaded),
    ("img srcset", :loaded),
    ("image src", :loaded),
    ("input type=IMAGE src", :loaded),
    ("script src", :loaded),
    ("source src", :loaded),
    ("source srcset", :loaded),
    ("video src", :loaded),
    ("video poster", :loaded),
    ("audio src", :loaded),
    ("track src", :loaded),
    ("{each("body", "table", "thead", "tbody", "tfoot", "tr", "td", "th")} background", :loaded),
    ("svg><a {each("href", "xlink:href")}", :clicked),
    ("svg><{each("image", "feImage", "use", "script")} {each("href", "xlink:href")}", :loaded),
    ("{each("blockquote", "del", "ins", "q")} cite", none),
    ("{each("button", "input")} formaction", none),
    ("form action", none),
    ("input src", none),
    ("a ping", none),
    ("div itemid", none),
    ("img longdesc", none),
  )
  found = page_of("<{start}=/x>").references.map(it => (it.link.address.path, some(it.use)))
  expect found == if use is none { [] } else { [("/x", use)] }
}

test "pictures, scripts and styles are loaded, and aren't clicks" {
  source = `<link rel=stylesheet href=/a><script src=/b></script><video poster=/c src=/d></video>`
  expect paths(source, :loaded) == ["/a", "/b", "/c", "/d"]
  expect paths(source, :clicked) == []
  expect paths(`<img srcset=" /a 1x,/w_1,h_2/b 2x , /c, /d">`, :loaded)
    == ["/a", "/w_1,h_2/b", "/c", "/d"]
}

test "a refresh is a link" {
  content = each("0; url=/next", "5;URL = '/next'", "0,/next")
  expect paths(`<meta http-equiv=Refresh content="` + content + `">`, :clicked) == ["/next"]
}

test "a refresh needs only a space before its address, and ends at the closing quote" {
  content = each("0 url=/next", "0; url='/next';")
  expect paths(`<meta http-equiv=refresh content="` + content + `">`, :clicked) == ["/next"]
}

// This follows the grammar of the HTML standard's "shared declarative refresh steps".
test "a refresh leads where a browser would go, however it's put together" {
  delay = each("0", " 1.5", ".5", "", "soon")
  separator = each(";", " , ", " ", "\t;\n")
  label = each("", "url=", "URL = ")
  (written, path) = each(
    ("/a,b;c=d", "/a,b;c=d"),
    ("/it's'", "/it's'"),
    ("'/a'; b", "/a"),
    ("&quot;/it's&quot;", "/it's"),
    ("'/a", "/a"),
    ("urls", "/b/urls"),
  )
  content = delay + separator + label + written
  expect paths(`<meta http-equiv=refresh content="` + content + `">`, :clicked)
    == if delay is "" | "soon" { [] } else { [copy path] }
}

test "what only looks like a link is left alone" {
  source = each(
    `<!-- <a href=/a> -->`,
    `<script>"<a href=/a>"</script>`,
    `<template><template></template><a href=/a></template>`,
    `<link rel=preconnect href=/>`,
    `<link rel="DNS-Prefetch other" href=/>`,
    `<form action=/delete>`,
    `<a href="mailto:a@a.test">`,
    `<meta http-equiv=refresh content="5; "><meta http-equiv=refresh content=5/a>`,
    `<meta http-equiv=refresh content=30><meta name=description content="a; url=/b">`,
  )
  expect page_of(source) == Page {}
}

expect paths(`<a href=x><base href=/c/><base href=/d/><a href=y>`, :clicked) == ["/c/x", "/c/y"]
expect paths(`<base href="http://"><a href=x>`, :clicked) == ["/b/x"]
expect page_of(`<a href="http://"><img src="http://">`).malformed == ["http://"]

test "an anchor is an id, or the name of an <a>" {
  page = page_of(`<h1 id=Café><a name=old></a><input name=field><p id="a%20b"><p id="5%">`)
  expect page.has_anchor(each("Café", "Caf%c3%a9", "old", "a%20b", "5%", "old:~:text=x"))
  expect page.has_anchor(each("", "top", "TOP", ":~:text=x"))
  expect not page.has_anchor(each("café", "field", "ol", "%ff"))
}

test "an id that's escaped is found, as a browser escapes the fragment" {
  expect page_of(`<h1 id="caf%C3%A9">`).has_anchor(each("café", "caf%C3%A9:~:text=x"))
}

// Each has a piece of a link's fragment, what the URL standard makes of it, and that decoded.
const fragment_pieces: List<(Text, Text, Text)> = [
  ("x", "x", "x"),
  ("é", "%C3%A9", "é"),
  ("%c3%a9", "%c3%a9", "é"),
  (" ", "%20", " "),
  (`"<>`, "%22%3C%3E", `"<>`),
  ("`\u{1}\u{7f}", "%60%01%7F", "`\u{1}\u{7f}"),
  ("|^#?", "|^#?", "|^#?"),
  ("%x", "%x", "%x"),
  ("%41", "%41", "A"),
]

type FragmentPiece = Int where 0 <= it < 9

test "an anchor is found just if a browser would find it" (chosen: [FragmentPiece; 3]) {
  written = chosen.map(piece => fragment_pieces[piece].0).join("")
  parsed = chosen.map(piece => fragment_pieces[piece].1).join("")
  decoded = chosen.map(piece => fragment_pieces[piece].2).join("")
  id = each(written, parsed, decoded, "{decoded}x")
  expect Page { anchors: Set.of([id]) }.has_anchor(written + each("", ":~:text=x"))
    == (id == parsed or id == decoded)
}

test "a template hides only what's inside it" {
  source = "</template><p id=a><template id=b><p id=hidden></template><p id=c>"
  expect page_of(source).anchors == Set.of(["a", "b", "c"])
}

expect page_of("<svg><template/><title/></svg><p id=a>").has_anchor("a")

test "a page of unknown size is whole only if its end arrived" {
  filler = each("", "\n<!-- cached -->\n")
  expect page_of("<html><p>a</html>{filler}", has_known_size: false).is_whole

  cut = each("", "</html><p>", "</html>b", "</html></div>", "<template></html>", "<script></html>")
  expect not page_of("<html><p>a{cut}{filler}", has_known_size: false).is_whole
  expect page_of("<html><p>a").is_whole
}

test "a page that's cut at any byte is only whole if it has lost nothing" {
  source = `<html><!-- </html> --><p id=a title="</html>"><script>"</html>"</script><a href=b id=c></html> `
  for size in 0..=source.size {
    cut = page_of(source[..size], has_known_size: false)
    expect cut.is_whole == (size >= source.size - 1)
    if cut.is_whole { expect cut == page_of(source) }
  }
}

test "any attribute value can be read" (value: Text) {
  quoted = `"` + value + `"`
  page = page_of("<img srcset={quoted}><meta http-equiv=refresh content={quoted}><a href={quoted}>")
  _ = page.has_anchor(value)
}

test "a diagram's links, an icon's file and a picture button are checked" {
  source = `<svg><a xlink:href=/a></a><use href="/b#icon"/></svg><input type=image src=/c>`
  expect paths(source, :clicked) == ["/a"] and paths(source, :loaded) == ["/b", "/c"]
}

// Scripts often add the icons, so they mustn't be called missing anchors.
expect page_of(`<svg><use href="#icon"/></svg>`).references.all(it => it.link.fragment is none)

fn xhtml_of(source: Str) -> Page { read(at("http://a.test/"), source, true, :xhtml, no_aliases) }

test "a code sample in CDATA isn't markup" {
  expect xhtml_of(`<pre><![CDATA[<p><a href="/x"><script>]]></pre><p id="a"/>`)
    == Page { anchors: Set.of(["a"]) }
}

const sample_pieces: List<Text> = [
  ">",
  "]",
  "é",
  "<!--",
  "<![CDATA[",
  `<a href="/x" id="x">`,
  "<script>",
  "</script>",
  "<template>",
  "</template>",
  "</html>",
  "</svg>",
]

type SamplePiece = Int where 0 <= it < 12

test "in XHTML, text means the same in CDATA as it does escaped" (chosen: List<SamplePiece>) {
  text = chosen.map(piece => sample_pieces[piece]).join("").replace("]]>", "]] >")
  tag = each("pre", "script", "textarea", "template", "svg")
  (before, after) = (`<p id="a"/><` + tag + each(">", ">//"), "</{tag}>" + `<a id="b" href="/c"/>`)
  escaped = xhtml_of(before + text.replace("<", "&lt;") + after)
  expect xhtml_of("{before}<![CDATA[{text}]]>{after}") == escaped and escaped.anchors.size == 2
}

expect xhtml_of(`<svg><path/><title><tspan id="a"/></title></svg>`).has_anchor("a")

test "a link under a base that isn't on the web isn't looked for on this site" {
  page = page_of(`<base href="ftp://files.test/"><a href=a.zip>`)
  expect page == Page { malformed: ["a.zip"] }
}

test "under any base that's an address, no link depends on where the page is" {
  base = each("http://b.test/x/", "https://b.test", "ftp://b.test/", "file:///C:/", "localhost:80/")
  href = each("a", "/a", "../a", "?a", "#a", "", "//c.test/a", "http://c.test/a", "mailto:a@a.test")
  source = "<base href='{base}'><a href='{href}'>"
  expect page_of(source) == page_at("https://z.test/y/z", source)
  if href.starts_with("http") { expect paths(source, :clicked) == ["/a"] }
}

test "a page reads the same whether it names an alias or the address that it stands for" {
  site = Host { name: "a.test", port: 8000 }
  var names = HostNames(site, scheme: :http)
  names.add(Alias { name: Host { name: "live.test" }, host: site })

  source = each(
    "<a href='ORIGIN/b?c#d'><a href='/b?c#d'><img src='ORIGIN/e'>",
    "<base href='ORIGIN/b/?c'><a href=d><a href='#e'><a href='//docs.test/f'><a href='https:g'>",
  )
  home = "http://a.test:8000/"
  alias = each("https://live.test", "//LIVE.test:80")
  expect page_at(home, source.replace("ORIGIN", alias), names)
    == page_at(home, source.replace("ORIGIN", "http://a.test:8000"))
}
