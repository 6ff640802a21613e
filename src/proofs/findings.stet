// The terms that the claims about findings use.
part of findings

spec fn Findings.lists(self, failure: Failure, visit: Size) -> Bool {
  @failures.get(failure) is some(finding) and finding.referrers.has(visit)
}

spec fn Findings.has(self, judged: Verdict) -> Bool {
  match judged {
    :works => true
    :barred(target, :other_host) => @on_other_hosts.has(target)
    :barred(target, :excluded) => @excluded.has(target)
    :unasked(target) => @unasked.has(target)
    :failed(failure) => @failures.has(failure)
  }
}

spec fn got_request(answers: Answers, host: Host) -> Bool {
  any target, found in answers {
    host.serves(target) and found is not :barred(_) and found is not :bare_percent
  }
}

spec fn is_on(answers: Answers, found: Page, failure: Failure) -> Bool {
  (failure is :malformed(written) and found.malformed.has(written))
    or any reference in found.references {
      verdict.of_link(answers, reference.link) == :failed(failure)
    }
}

spec fn Findings.is_fair(self, answers: Answers) -> Bool {
  every failure, _ in @failures {
    match failure {
      :dead(target, status) => answers.get(target) is some(:gone(sent)) and sent == status
      :missing_anchor(target, name) =>
        answers.get(target) is some(:page(found)) and found.is_whole and not found.anchors.has(name)
      else => true
    }
  }
}

spec fn adds_only_from(
  before: Findings,
  after: Findings,
  answers: Answers,
  found: Page,
  visit: Size,
) -> Bool {
  every failure: Failure {
    every at: Size {
      if after.lists(failure, at) {
        before.lists(failure, at) or (at == visit and is_on(answers, found, failure))
      }
    }
  }
}

spec fn keeps(before: Findings, after: Findings) -> Bool {
  (every judged: Verdict {
    if before.has(judged) { after.has(judged) }
  })
    and every failure: Failure {
      every visit: Size {
        if before.lists(failure, visit) { after.lists(failure, visit) }
      }
    }
}

spec fn differ_only_in_spellings(before: Findings, after: Findings) -> Bool {
  identical(after, Findings { ..before, failures: after.failures }) and every failure: Failure {
    after.failures.has(failure) == before.failures.has(failure)
      and every visit: Size { after.lists(failure, visit) == before.lists(failure, visit) }
  }
}
