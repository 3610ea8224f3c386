# Notes

## Rules that must always hold

1. A timer on a steady clock never moves when only the wall clock is stepped.
2. Two firings that are closer together than the sampling uncertainty are never shown in an order.
3. What can't be forecast is reported as unknown, and never passed off as undisturbed. That's so for
   a process with no readable timers, and for a timer that's spent at the proposed change or by the
   end of the suggested window.
4. The real clock is never changed, and the programs that are looked at aren't disturbed. The only
   program that is run is `/bin/ls -lnq` on a process's descriptors, from src/links.stet.
5. No firing goes missing on paper: each one is delivered, alone or merged, and never before the
   change that moved it.
6. A row says "was ahead of" if and only if it has swapped with a listed row of a lower number.
7. The suggested moment is the earliest of the best whole seconds that were searched. So it's safe
   if any of them is, and no amount of harm to other timers outweighs a protected one. Making the
   change anywhere in it is no worse than the report says. Without `--at`, it's at least 30 seconds
   after the report's now, however long the search takes.
8. If the verdict is "safe", then at no instant of that leeway or window would the change do a
   protected timer harm that isn't allowed, or cost two their order, and nothing protected is
   unknown. With `--protect`, the exit code is never 0 if something protected has a row under
   Unknown, or if the leeway ended before the search did.
9. A brief report never leaves a timer that the change moves, or that is protected, out of Timers,
   and it has the same Unknown as the full one. Each of its rows says just what it says in the full
   one, and the exit code is the same, if the two are ready at the same time.

## Other rules

### Reading timers

- A process id that is given twice counts once. A timer that two descriptors share counts for each.
- A descriptor that ls shows to be something other than a timer is never read, since reading an
  epoll set would hold up its program. One whose link can't be read is still looked at. If ls fails
  on a process that has descriptors, none is read, and its row says "couldn't list its descriptors
  with /bin/ls".
- The sampling uncertainty is the longest that one timer's reading took.
- A relative `CLOCK_REALTIME` timer is shown as monotonic, since Linux counts it on that clock. A
  relative `CLOCK_REALTIME_ALARM` timer does follow the wall clock.
- A repeating timer that has fired and hasn't been read has no next time in /proc, so it's listed as
  unknown. So is a stopped timer that kept its interval, since it looks like one that is just
  firing. Other stopped timers aren't listed, except for alarms.
- POSIX timers count whether or not they are set, and even if the process's descriptors can't be
  listed. Those on CPU time don't count, and one on a clock that isn't known does. A list of them
  that can't be read is taken as no list.

### The forecast

- A change is refused if it, or the search, would take the clock outside 1970 to 2262.
- Early and late go by the time that really passes. After a step of +30s, a timer set for 06:00
  still fires when the clock reads 06:00, and is reported as 30s early. Only a step forward makes a
  firing early, and by no more than the step.
- "Twice as close" is a gap that's halved or less.
- A program is taken to read each firing at once. A timer that asked to hear of clock jumps
  (`TFD_TIMER_CANCEL_ON_SET`) is marked, and forecast as if its program keeps the same deadline.
- The first alarm in a sleep is trusted to end it, with a warning, and there's no third order for a
  sleep that it doesn't end. Sleeping and waking are taken to take no time.
- A firing within the uncertainty of the change is forecast as coming after it, and marked as one
  that may come before.

### The report

- Times are local. One that occurs twice, as when summer time ends, is followed by its offset from
  UTC, as in `02:30:00.000+01:00`.
- Both orders begin at the change, since all that comes before it is the same. If the change puts a
  firing off until after `--within`, the order with the change runs on to it, for every timer.
- A chain of close firings is one unordered group. The uncertainty is doubled for the order after a
  sleep that an alarm may end, which one may if it's due less than the uncertainty after the sleep.
- A row's neighbors are the row above and all that have the number before its own, unless their
  timer fires again in between without being listed. "Twice as close to" names just one of them.
- A row has swapped with one of a lower number if its first deadline was before that row's last, by
  more than the sampling uncertainty. "Was ahead of" names the one that had been due last.
- Under Unknown, a process's own rows come first, and that for POSIX timers is the later of the two.
  Then come its spent timers, and its unread and unreadable descriptors. Last, by number, are those
  that are "protected, but not a pending timer".
- "Unknown by then" and a verdict name five at most. "Protected then" names the causes for the
  window's first second.
- A protected timer's EFFECT ends with "; protected".
- If an alarm cuts a sleep short, a brief report also keeps each timer that the whole sleep would
  move, except other alarms. With `--brief`, `--firings` is still checked.

### The search and the verdict

- The search tries its first whole second, and one more for each whole second of `--within`. Each
  timer is judged by its own worst instant in the leeway, and counted only under its worst harm. A
  sleep is judged whole, even if an alarm would end it.
- The harms rank, from worst to mildest: an alarm that ends the sleep, a lost firing, a timer whose
  firings come twice as close, a timer that comes due during the change, and a timer that is only
  early or late. Any amount of a milder harm is preferred to one more of a worse. Within a total,
  every timer counts the same. Order is only weighed between protected timers, in the verdict.
- The search prefers safe to unknown, and unknown to unsafe. Then it takes the least harm to
  protected timers, even harm that is allowed, and then the least harm to all. The window lasts
  while the verdict and both harms stay the same. The "At worst" rows count every timer, so "At
  worst then" may be the worse of the two.
- Two timers lose their order if one was due more than the sampling uncertainty after the other, and
  no longer comes more than that after it, with the change made as the leeway begins.
- A protected timer may fire during a leeway if it has a sampled deadline after the leeway begins,
  and at most the uncertainty after it ends.
- Without `--at`, the proposed leeway begins when the timers are read. It has ended once its last
  instant has come, by the wall clock or by the time that has really passed since then. The two
  orders are worked out before the search.
- Exit codes 1, 2 and 3 come before a verdict's.

### What `--protect` covers

- It covers each given process that has that id, or that whole name as the report prints it, where a
  control character is U+FFFD. Digits alone are an id, and a final colon and digits are a
  descriptor. So a process whose name is empty, unreadable or all digits needs its id.
- It's refused if it's empty, matches no given process, or has a number that's too large for 64
  bits. Of several such, the first is named.
- `--protect news:3` doesn't protect the process, so the process's own rows under Unknown don't
  weigh in a verdict.
