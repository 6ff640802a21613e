// Says whether one link works.
import ./address { Address, Link }
import ./answer { Answer, Doubt, Redirect }
import ./page
import ./redirects { Answers }
import ./scope { Barrier }

// A destination and what's wrong with it. Links that fail in the same place have equal Failures.
pub type Failure =
  | dead(Address, status: u16)
  | missing_anchor(Address, name: Text)
  | redirect_loop(List<Address>)
  | too_many_redirects(Address)
  | cookie_circle(List<Address>)
  | unsure(Address, Doubt)
  | maybe_cut_short(Address)
  | bare_percent(Address)
  | malformed(written: Text)

pub type Verdict = works | failed(Failure) | barred(Address, Barrier) | unasked(Address)

pub fn of_link(answers: Answers, link: Link) -> Verdict {
  // A link is judged by the answer that its redirects come to. Each kind of answer has its verdict,
  // which names the address where a browser would end.
  spec landing = redirects.landing(answers, link.address)
  claim match answers.get(landing) {
    none => result == :unasked(landing)
    some(:barred(barrier)) => result == :barred(landing, barrier)
    some(:gone(status)) => result == :failed(:dead(landing, status))
    some(:unsure(doubt)) => result == :failed(:unsure(landing, doubt))
    some(:bare_percent) => result == :failed(:bare_percent(landing))
    some(:moved(_)) =>
      result is :failed(:redirect_loop(_) | :cookie_circle(_) | :too_many_redirects(_))
    some(:file) => result == :works
    some(:page(found)) => found.is_whole or result == :failed(:maybe_cut_short(landing))
  }

  // A circle is always a failure, and is only called a loop if none of its own redirects sets a
  // cookie.
  claim if redirects.follow(answers, link) is :loops(cycle) {
    if any step in cycle {
      answers.get(step) is some(:moved(Redirect { sets_cookie: true, .. }))
    } {
      result is :failed(:cookie_circle(_))
    } else {
      result is :failed(:redirect_loop(_))
    }
  }

  // On a whole page, an anchor that isn't there is always reported, and one that is never is.
  claim if answers.get(landing) is some(:page(found)) and found.is_whole {
    fragment = redirects.fragment_after(answers, link, redirects.max_redirects) else ""
    name = page.anchor_name(fragment)
    is_there = found.anchors.has(page.escaped_anchor_name(fragment)) or found.anchors.has(name)
    needs_none =
      name == "" or name.equals_no_case_ascii("top") or fragment.get(0) is some('/' | '!')
    result == if is_there or needs_none { :works } else { :failed(:missing_anchor(landing, name)) }
  }

  // The claims above are the rule. These two say that, whatever the redirects, it blames nothing
  // that its own answer doesn't show.
  claim if result is :failed(:dead(target, status)) {
    answers.get(target) is some(:gone(sent)) and sent == status
  }

  claim if result is :failed(:missing_anchor(target, name)) {
    answers.get(target) is some(:page(found)) and found.is_whole and not found.anchors.has(name)
  }

  match redirects.follow(answers, link) {
    :arrives(end) => of_answer(end, answers.get(end.address) else panic("it arrived at an answer"))
    :loops(cycle) => :failed(of_circle(answers, cycle))
    :too_long => :failed(:too_many_redirects(link.address))
    :unasked(next) => :unasked(next)
  }
}

fn of_answer(end: Link, last: Answer) -> Verdict {
  fragment = end.fragment else ""
  match last {
    :page(found) if not found.is_whole => :failed(:maybe_cut_short(end.address))
    :page(found) if found.has_anchor(fragment) or is_script_route(fragment) => :works
    :page(_) => :failed(:missing_anchor(end.address, page.anchor_name(fragment)))
    :file => :works
    :gone(status) => :failed(:dead(end.address, status))
    :unsure(doubt) => :failed(:unsure(end.address, doubt))
    :bare_percent => :failed(:bare_percent(end.address))
    :barred(barrier) => :barred(end.address, barrier)
    :moved(_) => panic("a link doesn't end at a redirect")
  }
}

// No cookie is ever sent, so there's no telling whether one would end the circle.
fn of_circle(answers: Answers, cycle: [Address]) -> Failure {
  sets_cookie =
    cycle.any(step => answers.get(step) is some(:moved(redirect)) and redirect.sets_cookie)
  if sets_cookie { :cookie_circle(from_least(cycle)) } else { :redirect_loop(from_least(cycle)) }
}

// #/inbox and #!inbox are read by a page's script, and name no anchor.
fn is_script_route(fragment: Str) -> Bool { fragment.starts_with("/") or fragment.starts_with("!") }

// Starts a loop at the same address, wherever a link enters it.
fn from_least(cycle: [Address]) -> List<Address> {
  first = cycle.find_min_by(step => step.text()) else panic("a loop has an address")
  cycle[first..] + cycle[..first]
}
