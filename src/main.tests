// A scene runs the real main on a simulated network and clock. Those for starting and stopping the
// server are here, and scenes/ has the rest, with a file for each subject.
import server/scenarios { checkpoint, send_sigterm, wait }
import ./scenes/helpers { gather, hear, open_ballot }

with scenarios

pub fn with_server(scenario: fn(), flags: [Text] = []) {
  var settings: List<Text> = ["--listen", "127.0.0.1:8090"]
  settings.extend(flags)
  scenarios.run(main, settings: settings, scenario)
}

test "a shutdown says good night, and doesn't wait for anyone" {
  with_server(() => {
    gather(["ann"])
    since = checkpoint()
    send_sigterm()
    expect hear("ann") == "The club is closing. Good night.\n"
    expect since.exit_codes() == [0]
    expect checkpoint().at - since.at < 1000
  })
}

test "the flags set each side's time, and only a turn of 20 seconds or more has a warning" {
  with_server(flags: ["--ballot-time", "19s", "--move-time", "20s"], () => {
    open_ballot([])
    wait(18s)
    expect hear("ann") == ""
    wait(1s)
    expect hear("ann").contains("It's ann's turn, with 20s left.")
    wait(18s)
    expect hear("ann") == "10s left.\n"
    wait(2s)
    expect hear("ann").starts_with("The champion is out of time")
  })
}

test "a turn can't be shorter than a second" {
  with_server(() => {
    flag = each("--ballot-time", "--move-time")
    refusal = scenarios.run_command("--listen 127.0.0.1:8091 {flag} 999ms")
    expect refusal.exit_code == 2 and refusal.stderr.contains("has to be at least 1s")
  })
}
