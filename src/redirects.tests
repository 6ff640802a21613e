import ./sites { at, link, moved, site }

test "a fragment is kept through redirects, unless one has its own" {
  answers = site([("/a", moved("/b")), ("/b", moved("/d")), ("/c", moved("/b#own")), ("/d", :file)])
  expect follow(answers, link("/a#x")) == :arrives(link("/d#x"))
  expect follow(answers, link("/c#x")) == :arrives(link("/d#own"))
}

test "a loop has only the addresses that repeat" {
  answers = site([("/a", moved("/b")), ("/b", moved("/c")), ("/c", moved("/b#x"))])
  expect follow(answers, link("/a")) == :loops([at("/b"), at("/c")])
  expect follow(site([("/a", moved("/a"))]), link("/a")) == :loops([at("/a")])
}

expect follow(site([("/a", moved("/b"))]), link("/a")) == :unasked(at("/b"))

test "twenty redirects are followed, and no more" {
  var answers = site([("/0", :file)])
  for n in 1..=21 { answers[at("/{n}")] = moved("/{n - 1}") }
  expect follow(answers, link("/20")) == :arrives(link("/0"))
  expect follow(answers, link("/21")) == :too_long
}

type Suffix = nothing | empty | named

test "the last # on the way decides, even an empty one" (suffixes: [Suffix; 4]) {
  written = List.filled_by(4, step => match suffixes[step] {
    :nothing => ""
    :empty => "#"
    :named => "#{step}"
  })

  var answers = site([("/3", :file)])
  for step in 1..4 { answers[at("/{step - 1}")] = moved("/{step}{written[step]}") }
  last = written.last_where(suffix => suffix != "") else ""
  expect follow(answers, link("/0{written[0]}")) == :arrives(link("/3{last}"))
}
