// Command lines that are refused, and what the messages leave out. The refusals that belong to one
// feature are tested with it.
import server/scenarios { Peers, run_command }
import ../main { refusal, with_hosts }
import ./sample_site { SampleHosts, check_with_docs }

with scenarios
with Peers = SampleHosts {}

test "a wrong command line sends nothing" {
  with_hosts(() => {
    expect run_command(
      each("", "--site https://a.test/", "--site a.test,b.test", "--site a.test --docs b.test/docs")
    ).exit_code == 2
    for wrong in [
      "--exclude admin", "--exclude '/a/*'", "--home about", "--jobs 0", "--tries 0",
      "--timeout 0s", "--docs third.test",
    ] {
      expect check_with_docs(wrong).exit_code == 2
    }

    expect Peers.asked.is_empty()
  })
}

test "of several wrong options, the one that's read first is refused" {
  mistakes: [(Str, Str)] = [
    ("--site-alias a.test", `can't take "a.test" as an alias: it matches`),
    ("--docs-alias b.test", "--docs-alias needs --docs"),
    ("--exclude admin", `can't exclude "admin": it names neither`),
    ("--site-user ann", "can't sign in with --site-user: "),
    ("--docs-user bob", "--docs-user needs --docs"),
    ("--dead 200", `can't take "200" as dead: `),
    ("--endless events", `can't take "events" as endless: it names neither`),
    ("--home about", "--home has to begin with /"),
  ]

  first = each(0..mistakes.size)
  options = mistakes[first..].reversed().map(mistake => mistake.0).join(" ")
  with_hosts(() => {
    expect refusal("--site a.test --docs a.test:443 {options}")
      .starts_with("linkcheck: {mistakes[first].1}")
  })
}

test "a list in one --exclude is refused, and not taken for a single path" {
  with_hosts(() => {
    expect check_with_docs("--exclude '/about{each(",", " ")}/sound'").exit_code == 2
    expect Peers.asked.is_empty()
  })
}

// ## Passwords that are written into options

test "a refused value is quoted without its password" {
  with_hosts(() => {
    (arguments, shown) = each(
      ("--site https://ann:hunter2@example.com", "example.com\" isn't a host"),
      ("--site example.com --docs ann:p@ss/hunter2@docs.example.com", "docs.example.com\" isn't"),
      ("--site staging.example.com --site-alias ann:hunter2@www.example.com", "www.example.com\""),
      ("--site example.com --exclude https://ann:hunter2@example.com/admin", "example.com/admin\""),
    )
    message = refusal(arguments)
    expect message.contains("\"...@{shown}")
    expect not message.contains("hunter2") and not message.contains("ann:")
  })
}

test "a message that hides a password still says what's wrong" {
  with_hosts(() => {
    (arguments, said) = each(
      ("--dead ann:hunter2@403", `can't take "...@403" as dead: each --dead takes`),
      ("--endless ann:hunter2@a.test", `can't take "...@a.test" as endless: it names neither`),
      ("--home /ann:hunter2@b --exclude /", `the home page is "...@b", which is excluded`),
      ("'--docs ann:hunter2@b.test'", `unknown option "...@b.test" (see --help)`),
      ("--doc=ann:hunter2@b.test", "unknown option --doc. Did you mean --docs?"),
    )
    expect refusal("--site a.test {arguments}").starts_with("linkcheck: {said}")
  })
}

const password_signs = "@/:=#?%, *"

type PasswordSign = Int where 0 <= it < password_signs.size

// The options come from --help, so a new one is tried too. With everything excluded, a run is
// refused even if its option is taken.
test "no message shows a password, wherever in an option it's written" (signs: [PasswordSign; 2]) {
  set_time_limit(120s)
  password = "hun{signs.map(at => password_signs[at..at + 1]).join("")}ter2"
  with_hosts(() => {
    help = run_command("--help").stdout
    options = help.lines().filter_map(line => line.words().first_where(it => it.starts_with("--")))
    expect options.has("--docs-alias")

    for option in options.filter(it => it != "--help") {
      site = if option == "--site" { "" } else { "--site example.com" }
      docs = if option == "--docs" { "" } else { "--docs docs.example.com" }
      for start in ["' '", "' 'https://", "' '/", "=", " ", ":"] {
        message = refusal("{site} {docs} --exclude / '{option}{start}ann:{password}@example.com'")
        expect ["ann:", "hun", "ter2"].all(secret => not message.contains(secret))
      }
    }
  })
}
