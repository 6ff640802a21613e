import ./answer { Answer }
import ./page
import ./sites { at, crawl_of, crawl_with, html, link, linking, moved, site }

test "a destination is listed once, with each of its referrers once" {
  findings = gather(crawl_of([
    ("/", linking("/gone /a/../gone#x HTTP://A.TEST:80/%67one /a http://")),
    ("/a", linking("/old /gone http://")),
    ("/old", moved("/gone")),
  ]))
  expect findings.failures.keys() == [:dead(at("/gone"), 404), :malformed("http://")]
  expect findings.failures.values().map(finding => finding.referrers.keys()) == [[0, 1], [0, 1]]
  expect findings.failures.values()[0].referrers.values().map(used => used.keys())
    == [[at("/gone")], [at("/old"), at("/gone")]]
}

test "a home page that fails is a finding" {
  findings = gather(crawl_of([]))
  expect findings.failures.get(:dead(at("/"), 404))?.referrers.size == 0
}

// ## A plain model of a small site, whose addresses are /0 to /5, and whose home is /0

type Node = Int where 0 <= it < 6
data Href { to: Node, has_fragment: Bool, is_picture: Bool }
type Served = document(List<Href>, has_anchor: Bool) | redirect(Node) | missing | busy | closed

fn serve(served: Served) -> Answer {
  match served {
    :document(hrefs, has_anchor) => {
      tags = hrefs.map(href => {
        tag = if href.is_picture { "img src" } else { "a href" }
        "<{tag}=/{href.to}{if href.has_fragment { "#spot" } else { "" }}>"
      })

      html(tags.join("") + if has_anchor { "<p id=spot>" } else { "" })
    }
    :redirect(to) => moved("/{to}")
    :missing => :gone(404)
    :busy => :unsure(:busy(503))
    :closed => :barred(:excluded)
  }
}

// After six steps, a link is at its end or inside its loop.
fn landing(nodes: [Served], start: Int) -> Int {
  var node = start
  for _ in 0..6 {
    if nodes[node] is :redirect(to) { node = to }
  }

  node
}

fn hrefs_on(nodes: [Served], node: Int) -> List<Href> {
  if nodes[node] is :document(hrefs, _) { hrefs } else { [] }
}

fn is_one_click(nodes: [Served], from: Int, to: Int) -> Bool {
  nodes[to] is :document(_, _)
    and hrefs_on(nodes, from).any(href => not href.is_picture and landing(nodes, href.to) == to)
}

// The fewest clicks to each page that can be reached.
fn distances(nodes: [Served]) -> Map<Int, Int> {
  var clicks = Map<Int, Int>()
  if nodes[landing(nodes, 0)] is :document(_, _) { clicks[landing(nodes, 0)] = 0 }
  for _ in 0..6 {
    for from in 0..6 {
      for to in 0..6 {
        if clicks.get(from) is some(so_far) and is_one_click(nodes, from, to) {
          fewest = min(so_far + 1, clicks.get(to) else 6)
          clicks[to] = fewest
        }
      }
    }
  }

  clicks
}

fn expected_failure(nodes: [Served], href: Href) -> Text? {
  end = landing(nodes, href.to)
  match nodes[end] {
    :document(_, false) if href.has_fragment => "anchor {end}"
    :document(_, _) | :closed => none
    :missing => "dead {end}"
    :busy => "unsure {end}"
    :redirect(_) => {
      var node = end, least = end
      for _ in 0..6 {
        if nodes[node] is :redirect(to) { node = to }
        least = min(least, node)
      }

      "loop {least}"
    }
  }
}

fn node_of(location: Address) -> Int { location.path[1..].to_int() else 0 }

fn check_against_model(nodes: [Served]) {
  crawled = crawl_with(crawl.Limits {}, target => {
    if target.path == "/" { moved("/0") } else { serve(nodes[node_of(target)]) }
  })

  var clicks = Map<Int, Int>()
  for position, visit in crawled.visits {
    path = crawled.click_path(position).map(step => node_of(crawled.visits[step].address))
    expect path.first() == landing(nodes, 0) and path.last() == node_of(visit.address)
    for step in 1..path.size { expect is_one_click(nodes, path[step - 1], path[step]) }
    clicks[node_of(visit.address)] = path.size - 1
  }

  expect clicks == distances(nodes) and clicks.size == crawled.visits.size

  var expected = Set<(Text, Int)>(), found = Set<(Text, Int)>()
  for node, _ in clicks {
    for href in hrefs_on(nodes, node) {
      if expected_failure(nodes, href) is some(failure) { expected.add((failure, node)) }
    }
  }

  for failure, finding in gather(crawled).failures {
    name = match failure {
      :dead(target, _) => "dead {node_of(target)}"
      :missing_anchor(target, _) => "anchor {node_of(target)}"
      :unsure(target, _) => "unsure {node_of(target)}"
      :redirect_loop(cycle) => "loop {node_of(cycle[0])}"
      else => panic("the model has no such failure")
    }

    for visit, _ in finding.referrers {
      expect found.add((name, node_of(crawled.visits[visit].address)))
    }
  }

  expect found == expected
}

test "any small site agrees with the model" (nodes: [Served; 6]) { check_against_model(nodes) }

test "a small site that's mostly pages agrees with the model" (
  pages: [[Href; 3]; 4],
  others: [Served; 2],
) {
  check_against_model(pages.map(hrefs => Served.document(copy hrefs[..], false)) + others)
}

test "an index may have as many links to one failure as a crawl has addresses" {
  var answers = site([("/login", :gone(404))]), index = Page {}
  for n in 0..99_000 {
    start = link("/articles/{n}")
    answers[start.address] = moved("/login")
    index.references.push(Frozen.of(page.Reference { link: start, use: :clicked }))
  }

  var findings = Findings {}
  findings.add_page(answers, index, 0)
  expect findings.failures.get(:dead(at("/login"), 404))?.referrers.get(0)?.size == 99_000
}
