// These tests call write_report on made-up samples, and don't run main.
import time
import zone
import ./command { Step }
import ./fixtures { label_at, process_with }
import ./harm { Harm }
import ./machine { SmallAction, SmallTimer, Tick }
import ./nanos { second }
import ./printed { one_left_out, printed_rows, printed_window, quietest_title, too_late }
import ./sample { Pending, ProcessSample }
import ./timer { Timer }

type Few = Int where 0 <= it <= 5

const midnight = 86_400  // In seconds. It's a day into 1970, so that the clock can be set back.

// A tick is a second here too.
fn after_midnight(timers: [SmallTimer]) -> List<Timer> {
  timers.map(timer => timer.real(second, delay: midnight))
}

fn options_for(action: SmallAction, at: Tick?, within: Tick) -> Options {
  Options {
    pids: [7],
    step: if action is :step(amount) { Step { amount: amount * 1s } } else { none },
    sleep: if action is :sleep(length) { length * 1s } else { none },
    at: at.map(tick => Moment.from_seconds(midnight + tick)),
    within: within * 1s,
  }
}

fn report_at_midnight(options: Options, process: ProcessSample, search_takes: Nanos = 0) -> Report {
  now = midnight * second
  found = Sample { processes: [process], finished_at: now }
  write_report(
    options,
    found,
    ClockFace { zone: zone.Zone.new_utc(), now },
    () => now + search_takes,
  )
}

fn report_on(timers: [SmallTimer], action: SmallAction, at: Tick?, within: Tick) -> Text {
  report_at_midnight(options_for(action, at, within), process_with(after_midnight(timers))).text()
}

// Names the timers that the model machine doesn't fire after this tick.
fn silent_after(timers: [SmallTimer], tick: Int) -> List<Text> {
  var names = List<Text>()
  for index, wakeups in machine.wakeups(timers, :step(0), tick) {
    if wakeups.is_empty() { names.push(label_at(index)) }
  }

  names
}

fn harm_in_second(timers: [SmallTimer], action: SmallAction, tick: Int) -> Harm {
  start = (midnight + tick) * second
  var total = Harm {}
  for timer in after_midnight(timers) {
    total = total.plus(harm.worst_harm_to(timer, action.real(second), start, start + second))
  }

  total
}

fn moment_of(text: Str) -> Moment { time.parse(text) else panic("it's a valid time") }

// The hourly news is first due at 02:30:00+01:00 on the night that summer time ends in Berlin.
fn report_for_the_autumn(local: zone.Zone) -> Text {
  now = nanos.of_moment(moment_of("2027-03-01T09:00:00Z"))
  due = nanos.of_moment(moment_of("2027-10-31T02:30:00+01:00")) + 5000
  news = Pending {
    fd: 3,
    timer: Timer { clock: :wall, due, interval: 3600 * second },
    uncertainty: 9000,
  }

  found = Sample { processes: [ProcessSample { pid: 31, pending: [news] }], finished_at: now }
  at = moment_of("2027-10-31T02:50:00+02:00")
  options = Options { pids: [31], step: none, sleep: 20m, at, within: 2h }
  write_report(options, found, ClockFace { zone: local, now }, () => now).text()
}

test "the window is the earliest of the quietest seconds from --at, or else from 30s on" (
  timers: List<SmallTimer>,
  action: SmallAction,
  at: Tick?,
  within: Tick,
) {
  if timers.is_empty() { return }
  first = at.map(tick => Int(tick)) else 30
  var best = first
  for start in first..=first + within {
    if harm_in_second(timers, action, best).is_worse_than(harm_in_second(timers, action, start)) {
      best = start
    }
  }

  expect printed_window(report_on(timers, action, at, within))[0] == best
}

test "a timer is unknown at the change, and by the window's end, just if it never fires again" (
  drawn: List<(SmallTimer, Bool)>,
  action: SmallAction,
  at: Tick?,
  within: Tick,
) {
  timers = drawn.map(((timer, is_once)) => if is_once {
    SmallTimer { ..timer, interval: 0 }
  } else {
    timer
  })

  report = report_on(timers, action, at, within)
  if timers.is_empty() { return }
  expect printed_rows(report, "Unknown").map(row => row[0]) == silent_after(timers, at else 0)

  silent = silent_after(timers, printed_window(report)[1])
  row = printed_rows(report, quietest_title)[2]
  expect (row[0] == "Unknown by then") == not silent.is_empty()
  if silent.is_empty() { return }
  (names, more) = row[1].cut_text(" and ")
  expect names == silent.first_items(5).join(", ")
  expect if silent.size > 5 { more == "{silent.size - 5} more" } else { more is none }
}

test "a brief report is the full one, less the orders and the timers that are on time" (
  timers: List<SmallTimer>,
  drawn: ProcessSample,
  protected: List<Few>,
  action: SmallAction,
  at: Tick?,
  within: Tick,
) {
  radio = process_with(after_midnight(timers), protected: protected.map(index => Int(index)))
  process = ProcessSample {
    ..drawn,
    name: none,
    pending: radio.pending,
    protected_fds: radio.protected_fds,
  }

  options = options_for(action, at, within)
  full = report_at_midnight(options, process)
  brief = report_at_midnight(Options { ..options, brief: true }, process)
  expect brief.heading == full.heading and brief.verdict == full.verdict
  if timers.is_empty() {
    expect brief == full
    return
  }

  expect brief.sections[0].title == "Timers" and brief.sections[1..] == full.sections[3..]

  var expected = List<List<Text>>(), left_out = 0
  for row in printed_rows(full.text(), "Timers") {
    if row[4] == "on time" { left_out += 1 } else { expected.push(row) }
  }

  if left_out == timers.size { expected.clear() }
  if left_out == 1 { expected.push([one_left_out]) }
  if left_out > 1 {
    expected.push(["{left_out} timers that are on time are left out."])
  }

  expect printed_rows(brief.text(), "Timers") == expected
}

test "a brief report has each timer that the machine moves, even if no alarm ends the sleep" (
  timers: List<SmallTimer>,
  action: SmallAction,
  at: Tick,
) {
  options = Options { ..options_for(action, at, 0), brief: true }
  report = report_at_midnight(options, process_with(after_midnight(timers))).text()
  names = printed_rows(report, "Timers").map(row => row[0])
  usual = machine.wakeups(timers, :step(0), at)
  changed = machine.wakeups(timers, action, at)
  for index, timer in timers {
    alone = machine.wakeups([timer], action, at)[0]
    if [changed[index], alone].any(
      wakeups => wakeups.first_items(4) != usual[index].first_items(4)
    ) {
      expect names.has(label_at(index))
    }
  }
}

test "a leeway is over from its last instant on" {
  news = ProcessSample {
    ..process_with(after_midnight([SmallTimer { clock: :boot, due: 9, interval: 0 }])),
    is_protected: true,
  }

  options = options_for(:step(1), none, 0)
  expect report_at_midnight(options, news, second - 1).verdict == :safe
  expect report_at_midnight(options, news, second).verdict == :unknown
}

test "a slow search changes only a protected \"safe\" as proposed, once its leeway is over" (
  timers: List<SmallTimer>,
  protected: List<Few>,
  action: SmallAction,
  at: Tick?,
  more_leeway: Few,
  brief: Bool,
  search_takes: Tick,
) {
  process = process_with(after_midnight(timers), protected: protected.map(index => Int(index)))
  options = Options { ..options_for(action, at, 3), leeway: (1 + more_leeway) * 1s, brief }
  quick = report_at_midnight(options, process)
  slow = report_at_midnight(options, process, search_takes * second)
  is_over = search_takes >= (at else 0) + 1 + more_leeway
  if is_over and not protected.is_empty() and quick.verdict == :safe {
    expect slow.verdict == :unknown
    expect slow.text() == quick.text().replace("as proposed  safe\n", "as proposed  {too_late}\n")
  } else {
    expect slow == quick
  }
}

test "a time in the hour that repeats has its offset, and no other time does" {
  berlin = zone.parse_posix("CET-1CEST,M3.5.0,M10.5.0/3") else panic("it's a valid rule")
  (local, firings, window) = each(
    (
      berlin,
      ["02:30:00.000+01:00", "03:30:00.000"],
      "02:50:00+02:00 until 2027-10-31 02:09:59+01:00",
    ),
    (zone.Zone.new_utc(), ["01:30:00.000", "02:30:00.000"], "00:50:00 until 2027-10-31 01:09:59"),
  )

  report = report_for_the_autumn(local)
  expect printed_rows(report, "Timers")[1][2] == "2027-10-31 {firings[0]}"
  for title in ["Order without the change", "Order with the change"] {
    expect printed_rows(report, title)[1..].map(row => row[2])
      == firings.map(time => "2027-10-31 {time}")
  }

  expect printed_rows(report, quietest_title)[0][1].starts_with("2027-10-31 {window}, in ")
}
