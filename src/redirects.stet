// Follows a link through the redirects that are known so far.
import ./address { Address, Link }
import ./answer { Answer }

part proofs/redirects

pub type Answers = Map<Address, Answer>

// Browsers give up after this many.
pub const max_redirects = 20

// - `arrives`: the link that the redirects come to, whose answer isn't another redirect.
// - `loops`: the addresses that redirect to one another, in order.
// - `unasked`: the address whose answer is needed to go on.
pub type Ending = arrives(Link) | loops(List<Address>) | too_long | unasked(Address)

// Where a browser is after this many redirects, or sooner if they end.
pub spec fn position(answers: Answers, start: Address, redirects: Int) -> Address {
  if redirects <= 0 { return start }

  before = position(answers, start, redirects - 1)
  if answers.get(before) is some(:moved(redirect)) { redirect.to.address } else { before }
}

// Where a browser stops, or gives up.
pub spec fn landing(answers: Answers, start: Address) -> Address {
  position(answers, start, max_redirects)
}

// There's nothing more to ask about a link to this address.
pub spec fn is_settled(answers: Answers, start: Address) -> Bool {
  answers.has(landing(answers, start))
}

// The last fragment that the link or one of its first redirects has.
pub spec fn fragment_after(answers: Answers, start: Link, redirects: Int) -> Text? {
  if redirects <= 0 { return start.fragment }

  before = position(answers, start.address, redirects - 1)
  if answers.get(before) is some(:moved(redirect)) and redirect.to.fragment is not none {
    return redirect.to.fragment
  }

  fragment_after(answers, start, redirects - 1)
}

// No answer has been changed or lost.
pub spec fn keeps(before: Answers, after: Answers) -> Bool {
  opaque
  every asked, found in before { after.get(asked) is some(kept) and identical(kept, found) }
}

pub fn follow(answers: Answers, start: Link) -> Ending {
  claim terminates

  // A link ends where a browser would, and is a loop or too long just if that's another redirect.
  spec end = landing(answers, start.address)
  claim match result {
    :arrives(link) =>
      link.address == end and link.fragment == fragment_after(answers, start, max_redirects)
    :unasked(next) => next == end
    :loops(cycle) => cycle.has(end) and answers.get(end) is some(:moved(_))
    :too_long => answers.get(end) is some(:moved(_))
  }

  // Each address in a loop redirects to the next, and the last to the first.
  claim if result is :loops(cycle) {
    cycle.size > 0 and every at in 0..cycle.size {
      moves_to(answers, cycle[at], cycle[if at + 1 < cycle.size { at + 1 } else { 0 }])
    }
  }

  // A chain is only too long if it doesn't come back on itself before a browser gives up.
  claim if result is :too_long {
    every later in 0..=max_redirects + 1 {
      every sooner in 0..later {
        position(answers, start.address, sooner) != position(answers, start.address, later)
      }
    }
  }

  claim if result is :arrives(link) {
    answers.get(link.address) is some(last) and last is not :moved(_)
  }

  claim if result is :unasked(next) { not answers.has(next) }

  // A link that isn't redirected ends where it points.
  claim if answers.get(start.address) is some(first) and first is not :moved(_) {
    result == :arrives(start)
  }

  var link = start, passed = List<Address>()
  loop {
    decreases max_redirects - passed.size
    invariant link.address == position(answers, start.address, passed.size)
    invariant every at in 0..passed.size { passed[at] == position(answers, start.address, at) }
    invariant passed.all_distinct(step => step) and not passed.has(link.address)
    invariant every at in 0..passed.size {
      moves_to(
        answers,
        passed[at],
        if at + 1 < passed.size { passed[at + 1] } else { link.address },
      )
    }

    proof stays_at_end(answers, start, passed.size, max_redirects)

    found = answers.get(link.address) else return :unasked(link.address)
    :moved(redirect) = found else return :arrives(link)

    passed.push(link.address)
    if passed.find(redirect.to.address) is some(first) {
      proof stays_in_loop(answers, start.address, passed[first..], passed.size - 1, max_redirects)
      return :loops(copy passed[first..])
    }

    if passed.size > max_redirects { return :too_long }

    // A fragment is kept through a redirect, unless that has one of its own, even an empty one.
    fragment = redirect.to.fragment else link.fragment
    link = Link { address: redirect.to.address, fragment }
  }
}

spec fn moves_to(answers: Answers, from: Address, to: Address) -> Bool {
  answers.get(from) is some(:moved(redirect)) and redirect.to.address == to
}
