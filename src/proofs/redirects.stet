// Lemmas about where redirects lead.
part of redirects

proof fn stays_at_end(answers: Answers, start: Link, sooner: Int, later: Int) {
  require 0 <= sooner <= later
  claim if answers.get(position(answers, start.address, sooner)) is not some(:moved(_)) {
    position(answers, start.address, later) == position(answers, start.address, sooner)
      and fragment_after(answers, start, later) == fragment_after(answers, start, sooner)
  }
}

proof fn stays_in_loop(
  answers: Answers,
  start: Address,
  passed: [Address],
  sooner: Int,
  later: Int,
) {
  require 0 <= sooner <= later, passed.has(position(answers, start, sooner))
  require every step in passed {
    answers.get(step) is some(:moved(redirect)) and passed.has(redirect.to.address)
  }

  claim passed.has(position(answers, start, later))
}

// Later answers don't change the part of the way that was known.
pub proof fn position_is_kept(before: Answers, after: Answers, start: Address, redirects: Int) {
  require keeps(before, after)
  claim if redirects <= 0 or before.has(position(before, start, redirects - 1)) {
    position(after, start, redirects) == position(before, start, redirects)
  }

  if redirects > 0 { position_is_kept(before, after, start, redirects - 1) }
}

pub proof fn landing_is_kept(before: Answers, after: Answers) {
  require keeps(before, after)
  claim every start: Address {
    if is_settled(before, start) {
      is_settled(after, start) and landing(after, start) == landing(before, start)
    }
  } by {
    position_is_kept(before, after, start, max_redirects)
  }
}

// Asking about where a link has come to takes it one redirect further.
pub proof fn goes_further(before: Answers, after: Answers, start: Address, redirects: Int) {
  require keeps(before, after), 0 <= redirects <= max_redirects
  require redirects == 0 or before.has(position(before, start, redirects - 1))
  require after.has(landing(before, start))
  claim after.has(position(after, start, redirects))

  position_is_kept(before, after, start, redirects)
  stays_at_end(before, Link { address: start }, redirects, max_redirects)
}
