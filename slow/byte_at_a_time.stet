// Sends the largest message through the smallest windows. That takes 65,535 syncs, one after
// another, which is minutes on most disks. README.md says how to run it.
import net
import ../test/support/harness {
  Client, ensure, ensure_arrived, free_port, largest_message, noise, sign_on, use_window,
  with_server,
}

fn main() {
  port = free_port()
  with_server(port, "1G", (edit operator) => send_a_byte_at_a_time(port, edit operator))
}

fn send_a_byte_at_a_time(port: net.Port, edit operator: Client) {
  messages: List<List<u8>> = [noise(1, largest_message)]
  var site = sign_on(port, "faint", messages)
  for number in 1..=largest_message {
    ensure(site.ask("QUEUE"), "QUEUED 1")
    completed = use_window(edit site, edit operator, messages, 9)
    if (completed == 1) != (number == largest_message) { panic("completed at the wrong time") }
  }

  ensure_arrived(edit operator, "faint", messages)
}
