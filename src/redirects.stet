// Follows a link through the redirects that are known so far.
import ./address { Address, Link }
import ./answer { Answer }

pub type Answers = Map<Address, Answer>

// Browsers give up after this many.
pub const max_redirects = 20

// - `arrives`: the link that the redirects come to, whose answer isn't another redirect.
// - `loops`: the addresses that redirect to one another, in order.
// - `unasked`: the address whose answer is needed to go on.
pub type Ending = arrives(Link) | loops(List<Address>) | too_long | unasked(Address)

pub fn follow(answers: Answers, start: Link) -> Ending {
  claim if result is :arrives(link) {
    answers.get(link.address) is some(last) and last is not :moved(_)
  }

  claim if result is :unasked(next) { not answers.has(next) }

  // A link that isn't redirected ends where it points.
  claim if answers.get(start.address) is some(first) and first is not :moved(_) {
    result == :arrives(start)
  }

  var link = start, passed = List<Address>()
  loop {
    found = answers.get(link.address) else return :unasked(link.address)
    :moved(next) = found else return :arrives(link)

    passed.push(link.address)
    if passed.find(next.address) is some(first) { return :loops(copy passed[first..]) }
    if passed.size > max_redirects { return :too_long }

    // A fragment is kept through a redirect, unless that has one of its own.
    fragment = if next.fragment.is_empty() { link.fragment } else { next.fragment }
    link = Link { address: next.address, fragment }
  }
}
