// The second half of a double press lands on whatever the first brought up. So a button that would
// save something unread is held for a second after its view appears.

// To start it over, remake the view that has it.
pub helper reading_time() {
  var has_passed = false
  pub live is_running = not @has_passed

  task count_a_second {
    await sleep(1s)
    @has_passed = true
  }
}
