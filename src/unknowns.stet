// Works out what a forecast can't speak for. The report's Unknown and the verdict both go by this.
import ./nanos { Nanos }
import ./sample { ListingFailure, ProcessSample }

pub type Reason =
  | no_pending_timer(ListingFailure?)
  | posix_timers(Size)
  | spent
  | unread
  | unreadable
  | absent  // A descriptor that is protected by its number, and isn't a pending timer.

// One row of Unknown, which is about a process or one of its descriptors.
pub data Unknown { label: Text, reason: Reason, is_protected: Bool }

pub spec fn names(unknowns: [Unknown], label: [u8]) -> Bool {
  any unknown in unknowns { unknown.label.bytes == label }
}

// Returns all that is unknown of the process, in the order that it's reported.
pub fn of_process(process: ProcessSample, change_at: Nanos) -> List<Unknown> {
  claim if process.pending.is_empty() { names(result, process.shown()) }
  claim process.posix_timers == 0 or any unknown in result {
    unknown.label.bytes == process.shown() and unknown.reason == :posix_timers(process.posix_timers)
  }

  claim every fd in process.unread { names(result, process.shown_fd(fd)) }
  claim every fd in process.unreadable { names(result, process.shown_fd(fd)) }
  claim every pending in process.pending {
    if pending.timer.is_over_at(change_at) { names(result, process.shown_fd(pending.fd)) }
  }

  var unknowns = List<Unknown>()
  if process.pending.is_empty() {
    unknowns.push(of_whole(process, :no_pending_timer(process.failure)))
  }

  if process.posix_timers > 0 {
    unknowns.push(of_whole(process, :posix_timers(process.posix_timers)))
  }

  spent = process.pending
    .filter(pending => pending.timer.is_spent_at(change_at))
    .map(pending => pending.fd)
  unknowns
    + of_descriptors(process, spent, :spent)
    + of_descriptors(process, process.unread, :unread)
    + of_descriptors(process, process.unreadable, :unreadable)
    + of_descriptors(process, process.absent_fds(), :absent)
}

fn of_whole(process: ProcessSample, take reason: Reason) -> Unknown {
  Unknown { label: process.label(), reason, is_protected: process.is_protected }
}

fn of_descriptors(process: ProcessSample, fds: [Int], reason: Reason) -> List<Unknown> {
  claim every fd in fds { names(result, process.shown_fd(fd)) }

  fds.map(fd => Unknown { label: process.fd_label(fd), reason, is_protected: process.protects(fd) })
}

// Names, once each, what is protected and unknown at whatever moment the change is made. That
// leaves out spent timers, which the verdict weighs moment by moment.
pub fn protected_labels(process: ProcessSample, change_at: Nanos) -> List<Text> {
  claim if process.has_protected_unknowns() { result.size > 0 }

  var labels = of_process(process, change_at)
    .filter(unknown => unknown.is_protected and unknown.reason is not :spent)
    .map(unknown => unknown.label)
  labels.dedup()  // A process may have two rows of its own.
  labels
}
