# Reviews

## 2027-01-08, after --brief

**No bug was found.** All was tried on the kernel's own timers. No real clock was stepped or slept.

- About 8,000 random sets of timers on all five clocks, against a model written for this review:
  the effects, the firings in both orders, the window, the harms, the exit code, and the brief table
  and its count. None differed.
- Odd options and time zones, odd and cut-off program names, a closed stdout, and the program's own id.
- Timers due in 2262, every 1ns, unread, stopped, and firing every 1ms while they were read.
  Processes that are missing, denied, given twice, or whose first thread has exited.
- Size: `--within 1y` on two timers took 10s, and 3 million rows 9s. 1,500 processes that each have
  an idle timer took 13s.

### For the owner to decide

Each of these was seen. README.md or NOTES.md allows it, but it could hurt a user. The worst is first.
T is a whole second five minutes ahead, and each run has `--at T` unless it says otherwise.

1. **A brief report has no trace of a timer that is waiting to be read.** News has a monotonic timer,
   and a repeating wall timer that has fired and not yet been read. `--step 45s --brief` says only "1
   timer that is on time is left out." and "no known timer is disturbed", and exits with 0, though
   the step moves the wall timer. The full report lists it under Unknown. If it's protected, it still
   has no row, and only a verdict of "unknown" names it. The ticket says that a moved or protected
   timer is never left out. Should a brief report keep that row? (NOTES.md's second question.)
2. **A "safe" change can put the news ahead of a song, and a brief report doesn't show it.** News is a
   wall timer due at T+120.5s, and music a monotonic one at T+10.5s and every 90s. With both protected,
   `--step 45s` is "safe" with exit code 0, though the news now comes before the song of T+100.5s. Only
   next firings are weighed, and `--brief` drops the order that shows the swap. Should they all count?
3. **A "safe" change can bring two protected timers ten times as close.** Music is at T+50.5s and news
   at T+100.5s, and `--step 45s` makes that gap 5s. It's "safe". A brief report never notes a gap
   between two timers, and the full one doesn't note this one if a third timer fires at T+52.5s.
4. **Without `--at`, "safe" may be over before it's printed.** News is an hourly wall timer due in 47s,
   among 100 other timers. `--step 45s --protect news --within 7d` took 8s and exited with 0, for the
   second in which it began. Run again at once, it was "unsafe", with exit code 4. A script that steps
   the clock on 0 would start the news at once. Should a leeway that has passed still give 0?
5. **A program that is between timers can be "safe".** Protected news has a monotonic tick, and a
   one-time wall timer that has fired and isn't set again yet. `--step 45s` is "safe", and that timer is
   nowhere in the full report. Had it been read just before it fired, it would be spent, and "unknown".
   A protected timer whose program "is told, and may set it again" is "safe" too.
6. **A stopped alarm hides a live one from a brief report.** One is stopped but was due at T+5.5s, and
   the other is set for T+20.5s. `--sleep 1m --brief` says that the first ends the sleep, with the usual
   warning, and leaves out as "on time" the one that really will.
7. **A brief report can count a harm without naming the timer.** News is an hourly wall timer at T+70s.
   `--sleep 1m --leeway 30s --brief` leaves it out as on time, and says "1 timer comes due in the change".
8. **"Twice as close" can be measured from a firing that won't happen.** News is a wall timer that first
   fires at T+50.5s, and then every minute. `--step 35s --protect news` says "twice as close: 25s apart"
   and "unsafe". That takes it to fire at T-9.5s, which is still ahead, and which /proc rules out.
