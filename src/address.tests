fn resolved(written: Str) -> Text {
  base = parse("http://a.test/b/c/d?q") else panic("the base is an address")
  match base.resolve(written) {
    :web(link) if link.fragment is some(name) and name != "" => "{link.address.text()}#{name}"
    :web(link) => link.address.text()
    :other_scheme => "another scheme"
    :malformed => "malformed"
  }
}

test "relative addresses resolve as in RFC 3986" {
  expect resolved("g") == "http://a.test/b/c/g"
  expect resolved("./g/") == "http://a.test/b/c/g/"
  expect resolved("/g") == "http://a.test/g"
  expect resolved("//g.test") == "http://g.test/"
  expect resolved("?y") == "http://a.test/b/c/d?y"
  expect resolved("g?y/../x#s/../t") == "http://a.test/b/c/g?y/../x#s/../t"
  expect resolved("#s") == "http://a.test/b/c/d?q#s"
  expect resolved("") == "http://a.test/b/c/d?q"
  expect resolved(".") == "http://a.test/b/c/"
  expect resolved("..") == "http://a.test/b/"
  expect resolved("../../../../g") == "http://a.test/g"
  expect resolved("g;x=1/../y") == "http://a.test/b/c/y"
  expect resolved("..g") == "http://a.test/b/c/..g"
  expect resolved("g/h:i") == "http://a.test/b/c/g/h:i"
}

test "sloppy addresses are read as a browser reads them" {
  expect resolved(" \n/a\tb\r\n ") == "http://a.test/ab"
  expect resolved(`..\x\y?a\b`) == "http://a.test/b/x/y?a%5Cb"
  expect resolved(each(`\\g.test\x`, "///g.test/x", `/\g.test/x`)) == "http://g.test/x"
  expect resolved("http:g") == "http://a.test/b/c/g"
  expect resolved("https:g.test") == "https://g.test/"
  expect resolved("My Report.pdf") == "http://a.test/b/c/My%20Report.pdf"
  expect resolved("/%7e/50% off?5%") == "http://a.test/~/50%%20off?5%25"
  expect resolved("/%%32%35") == "http://a.test/%%32%35"
  expect resolved("/5%/../a") == "http://a.test/a"
  expect resolved("//München.test:81") == "http://münchen.test:81/"
  expect resolved(each("http://a.test@g.test/", "http://ann@a.test@g.test/")) == "http://g.test/"
  expect resolved("http://[::1]:81") == "http://[::1]:81/"
}

test "different spellings are one address" {
  spelling = each(
    "HTTP://A.Test/~caf%C3%A9",
    "http://a.test.:80/%7Ecaf%c3%a9",
    "http://ann:secret@a.test:/~café?",
    "/x/%2e%2E/./~%63afé#",
  )
  expect resolved(spelling) == "http://a.test/~caf%C3%A9"
}

expect resolved(each("//[a::1]", "//[A:0::1]", "//[000a:0:0:0:0:0:0:0001]:80")) == "http://[a::1]/"

test "addresses that a server may tell apart stay apart" {
  addresses = [
    "/a/b", "/a/b/", "/A/b", "/a%2Fb", "/a//b", "/a/b?x&y", "/a/b?y&x", "//a.test:81/a/b",
  ]
  expect Set.of(addresses.map(written => resolved(written))).size == addresses.size
}

expect resolved(each("mailto:a@a.test", "JavaScript:go()", "data:,x", "ftp://a.test/"))
  == "another scheme"

expect resolved(
  each("http://", "//a b.test/", "http://a.test:99999/", "http://é.test:99999/", "http://[::1/")
) == "malformed"

expect parse(each("/a", "a.test", "//a.test/", "mailto:a@a.test")) is none

type Piece = Int where 0 <= it < 18

const pieces: List<Text> = [
  "/", "//", "\\", ".", "..", "%", "%2", "e", "2F", "%25", "?", "#", ":", "@", " ", "é", "https:",
  "a",
]

test "an address is written in a way that reads back the same" (chosen: List<Piece>, tail: Text) {
  base = parse("http://a.test/b/c") else panic("the base is an address")
  if base.resolve(chosen.map(piece => pieces[piece]).join("") + tail) is :web(link) {
    expect parse(link.address.text()) == link.address
  }
}

type Disguise = plain | escaped | escaped_in_upper_case | after_tab
type Detour = direct | here | down_and_up | escaped_down_and_up

fn disguised(text: Str, disguises: [Disguise; 4]) -> Text {
  var written = ""
  for at, byte in text.bytes {
    written.add(match disguises[at % 4] {
      :plain => "{Char(byte)}"
      :escaped => "%{byte.hex(2)}"
      :escaped_in_upper_case => "%{byte.hex(2).upper_ascii()}"
      :after_tab => "\t{Char(byte)}"
    })
  }

  written
}

test "any mix of spellings is one address" (disguises: [Disguise; 4], detours: [Detour; 2]) {
  var written: Text = each("", "../..", "//A.test", "HTTP://ann@a.TEST.:080", `http:\\a.test:`)
  for at, name in ["n~1", "A-b.c"] {
    written.add(match detours[at] {
      :direct => "/"
      :here => "/./"
      :down_and_up => `\x\..\`
      :escaped_down_and_up => "/x/.%2E/"
    })

    written.add(disguised(name, disguises))
  }

  expect resolved("{written}?{disguised("q 1|", disguises)}") == "http://a.test/n~1/A-b.c?q%201%7C"
}
