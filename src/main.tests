// Runs the real main against fake hosts, on a simulated network and clock. The tests that do so are
// in end_to_end/, with a file for each feature.
import server/scenarios { CommandResult, Peers, peer_address, run_command }

// A fake host's address, as an option takes it.
pub fn host(name: Str) -> Text { peer_address(name).trim_prefix("http://") }

// Starts the hosts www, docs and other, which the test's `Peers` answers for, and runs the scene.
pub fn with_hosts(scene: fn()) {
  for name in ["www", "docs", "other"] { _ = peer_address(name) }
  scenarios.run(main, autostart: false, scene)
}

// Checks www by http, in a scene. DOCS in `options` stands for the docs host, and `variables` has
// NAME=value words. The output has each host's name in place of its address.
pub fn check(options: Str, variables: Str = "") -> CommandResult {
  arguments = "--site {host("www")} --http {options.replace("DOCS", host("docs"))}"
  run = run_command("{variables} {arguments}")
  CommandResult { ..run, stdout: with_host_names(run.stdout), stderr: with_host_names(run.stderr) }
}

// Does a `check` in a scene of its own.
pub fn start_and_check(options: Str = "", variables: Str = "") -> CommandResult {
  var run = CommandResult {}
  with_hosts(() => run = check(options, variables))
  run
}

pub fn with_host_names(text: Str) -> Text {
  var named: Text = text
  for name in ["www", "docs", "other"] { named = named.replace(host(name), name) }
  named
}

// Runs a whole command line in a scene, and expects it to be refused with no request. Returns the
// message.
pub fn refusal(arguments: Str) -> Text {
  run = run_command(arguments)
  expect run.exit_code == 2 and run.stdout == ""
  expect Peers.respond never called
  run.stderr
}
