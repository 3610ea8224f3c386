// Makes samples and forecasts of given timers, for the tests that don't go through /proc.
import ./change { Action, Change }
import ./forecast { Forecast }
import ./nanos { Nanos, Span }
import ./sample { Pending, ProcessSample, Sample }
import ./timer { Timer }
import ./verdict { MarkedTimer }

pub fn unprotected(timer: Timer) -> MarkedTimer { MarkedTimer { timer, is_protected: false } }

// The timers are descriptors 3, 4 and so on of radio[7].
pub fn fd_at(index: Int) -> Int { 3 + index }
pub fn label_at(index: Int) -> Text { "radio[7]:{fd_at(index)}" }

// `protected` has the positions of the timers to protect. One past the last is no timer.
pub fn process_with(
  timers: [Timer],
  uncertainty: Span = 0,
  protected: [Int] = [],
) -> ProcessSample {
  pending =
    List.filled_by(timers.size, i => Pending { fd: fd_at(i), timer: timers[i], uncertainty })
  ProcessSample { pid: 7, name: "radio", pending, protected_fds: Set.of(protected.map(fd_at)) }
}

pub fn forecast_for(
  timers: [Timer],
  action: Action,
  at: Nanos = 0,
  uncertainty: Span = 1000,
  protected: [Int] = [],
) -> Forecast {
  processes: List<ProcessSample> = [process_with(timers, uncertainty, protected)]
  Forecast(Sample { processes, finished_at: 0 }, Change { action, at })
}
