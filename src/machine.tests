// A slow model of a machine, which runs its three clocks one tick at a time. It's written from
// timerfd_create(2), and calls none of the code that it checks.
import ./change { Action, Change }
import ./nanos { Span }
import ./timer { Timer, TimerClock }

// Small values, so that firings and changes often coincide.
pub type Tick = Int where 0 <= it <= 20
pub type Jump = Int where -20 <= it <= 20
pub data SmallTimer { clock: TimerClock, due: Tick, interval: Tick }
pub type SmallAction = step(Jump) | sleep(Tick)

// A `tick` lasts this many nanoseconds, and the timer is put off by `delay` ticks.
pub fn SmallTimer.real(self, tick: Span = 1, delay: Int = 0) -> Timer {
  Timer { clock: @clock, due: (@due + delay) * tick, interval: @interval * tick }
}

pub fn SmallAction.real(self, tick: Span = 1) -> Action {
  match self {
    :step(amount) => :step(amount * tick)
    :sleep(length) => :sleep(length * tick)
  }
}

// A program is woken `at` a tick of real time, and reads `count` from its timer.
pub data Wakeup { at: Int, count: Int }

type Machine {
  timers: List<SmallTimer>,
  deadlines: List<Int?>,
  wakeups: List<List<Wakeup>>,
  real: Int = 0,
  wall: Int = 0,
  monotonic: Int = 0,
}

fn Machine.has_expired(self, index: Int) -> Bool {
  reading = match @timers[index].clock {
    :wall | :wall_alarm => @wall
    :monotonic => @monotonic
    :boot | :boot_alarm => @real
  }

  @deadlines[index] is some(deadline) and deadline <= reading
}

fn Machine.has_alarm(self) -> Bool {
  for index, timer in @timers {
    if timer.clock is :wall_alarm | :boot_alarm and @has_expired(index) { return true }
  }

  false
}

fn Machine.run_programs(edit self) {
  for index in 0..@timers.size {
    interval = @timers[index].interval
    var count = 0
    while @has_expired(index) {
      count += 1
      @deadlines[index] = if interval == 0 {
        none
      } else {
        @deadlines[index].map(d => d + interval)
      }
    }

    if count > 0 { @wakeups[index].push(Wakeup { at: @real, count }) }
  }
}

fn Machine.tick(edit self, is_awake: Bool) {
  @real += 1
  @wall += 1
  if is_awake { @monotonic += 1 }
}

fn Machine.run_for(edit self, ticks: Int) {
  for _ in 0..ticks {
    @tick(true)
    @run_programs()
  }
}

// Returns each timer's wakeups from the change on, for long enough to have four of each.
pub fn wakeups(timers: [SmallTimer], action: SmallAction, at: Int) -> List<List<Wakeup>> {
  var machine = Machine {
    timers: copy timers,
    deadlines: timers.map(timer => some(Int(timer.due))),
    wakeups: timers.map(_ => List<Wakeup>()),
  }

  machine.run_programs()
  machine.run_for(at)
  for edit earlier in machine.wakeups { earlier.clear() }

  match action {
    :step(amount) => machine.wall += amount
    :sleep(length) => for _ in 0..length {
      if not machine.has_alarm() { machine.tick(false) }
    }
  }

  machine.run_programs()
  machine.run_for(120)
  machine.wakeups
}
