// Applies a proposed change to a sample, on paper.
import ./change { Change }
import ./nanos { Span }
import ./sample { ProcessSample, Sample }
import ./timer { Timer }

pub type Forecast {
  pub readonly proposed: Change,
  pub readonly actual: Change,  // The same, unless an alarm ends the sleep early.
  pub readonly timers: List<Timer>,
  pub readonly labels: List<Text>,  // One for each timer.
  pub readonly uncertainty: Span,
}

pub fn Forecast.new(sample: Sample, proposed: Change) -> Forecast {
  var timers = List<Timer>(), labels = List<Text>()
  for process in sample.processes {
    for pending in process.pending {
      timers.push(pending.timer)
      labels.push("{label(process)}:{pending.fd}")
    }
  }

  actual = proposed.cut_short_by(timers)
  Forecast { proposed, actual, timers, labels, uncertainty: sample.uncertainty() }
}

pub fn label(process: ProcessSample) -> Text { "{process.name else ""}[{process.pid}]" }

pub fn Forecast.is_woken_by(self, timer: Timer) -> Bool {
  @proposed.wakes_at(timer) == @actual.end()
}

// True if the timer's next firing is so near the change that it may really come just before it.
pub fn Forecast.is_too_close_to_call(self, timer: Timer) -> Bool {
  timer.next_after(@actual.at) is some(due) and due - @uncertainty <= @actual.at
}
