// The command line, and the change that it asks about.
import cli
import time
import ./change { Action, Change }
import ./nanos { Nanos }
import ./sample { Pid }

// Works out what a clock step or a sleep would do to the timers of running programs. It never
// changes the clock.
pub data Options {
  pids: Pids,             // the processes to look at
  step: Step?,            // set the wall clock forward by this much, as in 30s, or back, as in -30s
  sleep: Duration?,       // suspend the machine for this long
  at: Moment?,            // make the change then and not now, as in 2027-01-08T06:30:00+01:00
  within: Duration = 1h,  // how far past the change to look
  firings: Count = 5,     // how many firings of each timer to list
  leeway: Leeway = 1s,    // how long the quietest moment has to last
  // protect a program's timers, by its name or id, or just one, as in news:3
  protect: List<Text> = [],
  brief: Bool = false,  // leave out the two orders, and the timers that are on time
} where (step is none) != (sleep is none), "give either --step or --sleep"

pub Options is cli.Cli {
  pids as "PID",
  step as "--step LENGTH",
  sleep as "--sleep LENGTH",
  within as "--within LENGTH",
  leeway as "--leeway LENGTH",
  protect as "--protect WHAT"
}

type Count = Int where it >= 1
type Leeway = Duration where it >= 1s, "has to be at least 1s"
type Pids = List<Pid> where it.size > 0

// An option that is a plain Duration can't be negative.
pub data Step { amount: Duration }

pub Step is Shown {
  fn text(self) -> Text { "{@amount}" }
}

pub Step is FromText {
  misfit = "has to be a length of time, such as 30s or -1h30m"

  fn read(text: Str) -> Step? { Step { amount: try time.parse_duration(text) } }
}

fn Options.action(self) -> Action {
  if @step is some(step) { return :step(nanos.of_duration(step.amount)) }
  :sleep(nanos.of_duration(@sleep else panic("the options have a step or a sleep")))
}

pub table Refusal | message: LogLine {
  in_the_past     | "--at is in the past"
  out_of_range    | "Linux's clock only runs from 1970 to 2262"
}

// Linux counts the wall clock in signed 64-bit nanoseconds, and won't set it below zero.
fn fits_clock(moment: Nanos) -> Bool { 0 <= moment <= Int.max_value() }

pub fn Options.change_at(self, now: Nanos) -> Nanos { @at.map(at => nanos.of_moment(at)) else now }

const time_to_act = 30s

// Whoever gives --at has chosen how soon they can act.
pub fn Options.search_from(self, now: Nanos) -> Nanos {
  if @at is none { now + nanos.of_duration(time_to_act) } else { @change_at(now) }
}

pub fn Options.change(self, now: Nanos) -> Change {
  change = Change { action: @action(), at: @change_at(now) }
  if change.at < now { fail Refusal.in_the_past }
  first_tried = Change { ..change, at: @search_from(now) }
  horizon = first_tried.end() + nanos.of_duration(@within + @leeway)
  readings = [horizon, change.wall_clock_at(change.end()), change.wall_clock_at(horizon)]
  if not readings.all(fits_clock) { fail Refusal.out_of_range }
  change
}
