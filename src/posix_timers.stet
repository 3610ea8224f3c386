// Parses /proc/PID/timers, which lists a process's POSIX timers. It doesn't show when one is due,
// or even whether it's set:
//
//     ID: 0
//     signal: 14/0000000000000000
//     notify: signal/pid.2849
//     ClockID: 0

const process_time = 2  // CLOCK_PROCESS_CPUTIME_ID
const thread_time = 3   // CLOCK_THREAD_CPUTIME_ID
const device_tag = 3    // CLOCKFD

// An id below 0 is the CPU time of some process or thread, unless its low bits say it's a device.
fn is_cpu_time(clock_id: Int) -> Bool {
  if clock_id < 0 { return clock_id.floor_mod(8) != device_tag }
  clock_id == process_time or clock_id == thread_time
}

// Counts the timers that a step or a sleep could disturb, which is all but those on CPU time.
pub fn count(text: Str) -> Size {
  text.lines().count(line => {
    clock = line.strip_prefix("ClockID:") else return false
    not (clock.trim().to_int() is some(id) and is_cpu_time(id))
  })
}
