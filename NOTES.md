# Notes

## Rules that must always hold

1. A timer on a steady clock never moves when only the wall clock is stepped.
2. Two firings that are closer together than the sampling uncertainty are never shown in an order.
3. What can't be forecast is reported as unknown, and never passed off as undisturbed. That's so for
   a process with no readable timers, and for a timer that's spent at the proposed change or by the
   end of the suggested window.
4. The real clock is never changed, and the programs that are looked at aren't disturbed. The only
   program that is run is `/bin/ls -lnq` on a process's descriptors, from src/links.stet.
5. No firing goes missing on paper: each one is delivered, alone or merged, and never before the
   change that moved it.
6. A row says "was ahead of" if and only if it has swapped with a listed row of a lower number.
7. The suggested moment is the earliest of the best whole seconds that were searched. So it's safe
   if any of them is, and no amount of harm to other timers outweighs a protected one. Making the
   change anywhere in it is no worse than the report says. Without `--at`, it's at least 30 seconds
   after the report's now, however long the search takes.
8. If the verdict is "safe", then at no instant of that leeway or window would the change do a
   protected timer harm that isn't allowed, or cost two their order, and nothing protected is
   unknown. With `--protect`, the exit code is never 0 if something protected has a row under
   Unknown, or if the leeway ended before the search did.
9. A brief report never leaves a timer that the change moves, or that is protected, out of Timers,
   and it has the same Unknown as the full one. Each of its rows says just what it says in the full
   one, and the exit code is the same, if the two are ready at the same time.

## Other rules

- "Twice as close" is a gap that's halved or less, within one timer or between neighbors only.
- Early and late go by the time that really passes. After a step of +30s, a timer set for 06:00 still
  fires when the clock reads 06:00, and is reported as 30s early.
- The harms rank, from worst to mildest: an alarm that ends the sleep, a lost firing, a timer whose
  firings come twice as close, a timer that comes due during the change, and a timer that is only
  early or late. Any amount of a milder harm is preferred to one more of a worse. Within a total,
  every timer counts the same. Order is only weighed between protected timers, in the verdict.
- An alarm is trusted to end a sleep, with a warning, though it may have been stopped or be over by
  then. The other timers' effects also say what the whole sleep would do, but there's no third order.
- If `ls` can't be run, or can't open a process's /proc/PID/fd, none of its descriptors is read, by
  rule 4. Its row says "couldn't list its descriptors with /bin/ls". A single descriptor whose link
  can't be read is still looked at, since it may be a timer.
- A process whose first thread has exited is unknown.
- Under Unknown, a process's own rows come first, and that for POSIX timers is the later of the two.
  Then come its spent timers, and then its unread and unreadable descriptors.
- POSIX timers are counted even if the process's descriptors can't be listed. A list of them that
  can't be read is taken as no list, and a timer on a clock that isn't known counts.
- A relative `CLOCK_REALTIME` timer is shown as monotonic, since Linux counts it on that clock. A
  relative `CLOCK_REALTIME_ALARM` timer does follow the wall clock.
- The sampling uncertainty is the longest that one timer's reading took. It's doubled for the order
  after a sleep that an alarm may end, which one may if it's due less than the uncertainty after the
  sleep. A chain of close firings is one unordered group.
- A row's neighbors are the row above and all that have the number before its own, unless their
  timer fires again in between without being listed. "Twice as close to" names just one of them.
- A row has swapped with one of a lower number if its first deadline was before that row's last, by
  more than the sampling uncertainty.
- A firing within the uncertainty of the change is forecast as coming after it, and marked as one
  that may come before.
- A repeating timer is taken to have last fired one interval before its next firing, and its program
  to read each firing at once.
- A repeating timer that has fired and hasn't been read has no next time in /proc, so it's listed as
  unknown. So is a stopped timer that kept its interval, since it looks like one that is just firing.
  Other stopped timers aren't listed, and a process that has only those is unknown.
- A stopped alarm is the exception: /proc shows it as pending until its old deadline. It's forecast
  as if it were set, and the report warns of that whenever an alarm ends the sleep.
- A timer that asked to hear of clock jumps (`TFD_TIMER_CANCEL_ON_SET`) is marked, and forecast as if
  its program keeps the same deadline.
- A timer that is shared by two descriptors or two processes is counted for each, since /proc doesn't
  show that they are one. A process id that is given twice counts once.
- An alarm is assumed to be able to wake the machine, and sleeping and waking to take no time. In the
  search, the other timers are judged by the whole sleep even if an alarm would end it.
- The search tries its first whole second, and one more for each whole second of `--within`. Each
  timer is judged by its own worst instant in the leeway, and counted only under its worst harm.
- Both orders begin at the change, since all that comes before it is the same. If the change puts a
  firing off until after `--within`, the order with the change runs on to it, for every timer.
- A change is refused if it, or the search, would take the clock outside 1970 to 2262.
- A name in `--protect` is compared with the one that the report prints, so a control character in
  it is written as U+FFFD. A process whose name is empty, unreadable or all digits needs its id.
- A number that's too large for 64 bits is no id or descriptor, so its `--protect` is refused. Of
  several that match nothing, the first is named.
- `--protect news:3` doesn't protect the process, so the process's own rows under Unknown don't weigh
  in a verdict. Descriptors that are "protected, but not a pending timer" are listed by number.
- A protected timer may fire during a leeway if it has a sampled deadline after the leeway begins,
  and at most the uncertainty after it ends.
- The proposed leeway has ended once its last instant has come, by the wall clock or by the time that
  has really passed since the timers were read. The two orders are worked out before the search.
- A protected timer that a step only makes early or late is safe, but still counts as harm to
  protected timers in the search.
- `--brief` leaves out a timer by its EFFECT alone, and "At worst as proposed" may still count it.
  That's so for an alarm that is due in the sleep after the one that ends it, and for a timer that
  is due just as the sleep ends, or within the leeway after that.
