import server/scenarios { run_command }

// Exits with 0 if a feeder has taken over.
fn hand_over() -> u8 {
  :ok(_read_end, write_end) = Exec.pipe() else panic("the simulated machine has pipes")
  if start_for_input(write_end.id(), [copy "recorded".bytes], has_ended: false) { 0 } else { 1 }
}

test "a feeder has only taken over if it answers" with scenarios {
  does_answer = each(true, false)
  scenarios.run(
    hand_over,
    autostart: false,
    other_programs: _ => {
      socket = inherited_socket() else panic("it was started as a feeder")
      while (socket.next() catch _ { none }) is not none {}
      if does_answer { _ = Net.write(socket, "\n") }
      0
    },
    () => { expect (run_command("").exit_code == 0) == does_answer },
  )
}
