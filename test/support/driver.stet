// Starts the built relay for a script, and reads its console.
import exec
import net
import settings
import tasks

// The devices and the console use the same port number.
pub fn relay_port() -> net.Port { settings.port("PORT") else panic("PORT isn't set") }

// A busy machine may pause a script for far longer than a real device would be allowed.
const patient = "1h"

pub fn relay_command(stale_after: Str = patient, more_options: [Text] = []) -> exec.Command {
  program = Env.get("PROGRAM") else panic("PROGRAM isn't set")
  address: Text = "127.0.0.1:{relay_port()}"
  options: List<Text> = ["--listen", address, "--console", address, "--stale-after", stale_after]
  exec.any_program(program, options + more_options)
}

pub fn start_relay(stale_after: Str = patient, more_options: [Text] = []) -> exec.Child {
  command = relay_command(stale_after, more_options)
  :started(relay) = exec.start(command, exec.Start { output: :pipe, error: :inherit })
    else panic("the relay didn't start")
  if Exec.stream(relay, :output)?.next() is none { panic("the relay didn't start") }
  relay
}

pub fn stop_relay(relay: exec.Child, limit: Duration) {
  if exec.stop(relay, :term, limit) is not :exited(0) { panic("the relay didn't stop cleanly") }
}

pub fn ask(command: Str) -> Text {
  console = net.connect("127.0.0.1", relay_port())
  console.add("{command}\n".bytes)
  var answer = List<u8>()
  while console.next() is some(piece) { answer.extend(piece) }

  answer.utf8_lossy()
}

pub fn status_has(line: Str) -> Bool { ask("status").contains("\n{line}\n") }

// Gives up after half a minute.
pub fn wait_until_saved() {
  for _ in 0..300 {
    if status_has("unsaved 0") { return }
    _ = tasks.sleep(100ms)
  }

  panic("the backlog isn't being saved")
}

pub fn count_rows() -> Int { ask("records").lines().size - 1 }

// Starts the relay again, and checks that the first run has that many rows, numbered in order.
// They have to end with each of `endings` in turn.
pub fn check_first_run(count: Int, endings: [Str]) {
  restarted = start_relay()
  csv = ask("records 1")
  rows = csv.lines()[1..]
  if rows.size != count { panic("the record isn't complete") }
  for i, row in rows {
    if not row.starts_with("1,{i + 1},") or not row.ends_with(endings[i % endings.size]) {
      panic("a wrong record")
    }
  }

  stop_relay(restarted, 30s)
}
