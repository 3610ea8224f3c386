// Text as Linux writes it in /proc/PID/fdinfo.

pub const plain_file = "pos:\t0\nflags:\t02\nmnt_id:\t21\nino:\t2054\n"

pub fn timer_file(
  clock_id: Int,
  flags: Str,
  remaining: Str,
  interval: Str = "0, 0",
  ticks: Int = 0,
) -> Text {
  "{plain_file}clockid: {clock_id}\nticks: {ticks}\nsettime flags: {flags}\n"
    + "it_value: ({remaining})\nit_interval: ({interval})\n"
}
