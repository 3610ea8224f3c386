# Reviews

The second review's bug, and gaps 1, 4, 9 and 11, have since been fixed. The other gaps stand.

## 2027-01-08, after --brief

**No bug was found.** All was tried on the kernel's own timers. No real clock was stepped or slept.

- About 8,000 random sets of timers on all five clocks, against a model written for this review:
  the effects, the firings in both orders, the window, the harms, the exit code, and the brief table
  and its count. None differed.
- Odd options and time zones, odd and cut-off program names, a closed stdout, and the program's own id.
- Timers due in 2262, every 1ns, unread, stopped, and firing every 1ms while they were read.
  Processes that are missing, denied, given twice, or whose first thread has exited.
- Size: `--within 1y` on two timers took 10s, and 3 million rows 9s. 1,500 processes that each have
  an idle timer took 13s.

### For the owner to decide

Each of these was seen. README.md or NOTES.md allows it, but it could hurt a user. The worst is first.
T is a whole second five minutes ahead, and each run has `--at T` unless it says otherwise.

1. **A brief report has no trace of a timer that is waiting to be read.** News has a monotonic timer,
   and a repeating wall timer that has fired and not yet been read. `--step 45s --brief` says only "1
   timer that is on time is left out." and "no known timer is disturbed", and exits with 0, though
   the step moves the wall timer. The full report lists it under Unknown. If it's protected, it still
   has no row, and only a verdict of "unknown" names it. The ticket says that a moved or protected
   timer is never left out. Should a brief report keep that row? (NOTES.md's second question.)
2. **A "safe" change can put the news ahead of a song, and a brief report doesn't show it.** News is a
   wall timer due at T+120.5s, and music a monotonic one at T+10.5s and every 90s. With both protected,
   `--step 45s` is "safe" with exit code 0, though the news now comes before the song of T+100.5s. Only
   next firings are weighed, and `--brief` drops the order that shows the swap. Should they all count?
3. **A "safe" change can bring two protected timers ten times as close.** Music is at T+50.5s and news
   at T+100.5s, and `--step 45s` makes that gap 5s. It's "safe". A brief report never notes a gap
   between two timers, and the full one doesn't note this one if a third timer fires at T+52.5s.
4. **Without `--at`, "safe" may be over before it's printed.** News is an hourly wall timer due in 47s,
   among 100 other timers. `--step 45s --protect news --within 7d` took 8s and exited with 0, for the
   second in which it began. Run again at once, it was "unsafe", with exit code 4. A script that steps
   the clock on 0 would start the news at once. Should a leeway that has passed still give 0?
5. **A program that is between timers can be "safe".** Protected news has a monotonic tick, and a
   one-time wall timer that has fired and isn't set again yet. `--step 45s` is "safe", and that timer is
   nowhere in the full report. Had it been read just before it fired, it would be spent, and "unknown".
   A protected timer whose program "is told, and may set it again" is "safe" too.
6. **A stopped alarm hides a live one from a brief report.** One is stopped but was due at T+5.5s, and
   the other is set for T+20.5s. `--sleep 1m --brief` says that the first ends the sleep, with the usual
   warning, and leaves out as "on time" the one that really will.
7. **A brief report can count a harm without naming the timer.** News is an hourly wall timer at T+70s.
   `--sleep 1m --leeway 30s --brief` leaves it out as on time, and says "1 timer comes due in the change".
8. **"Twice as close" can be measured from a firing that won't happen.** News is a wall timer that first
   fires at T+50.5s, and then every minute. `--step 35s --protect news` says "twice as close: 25s apart"
   and "unsafe". That takes it to fire at T-9.5s, which is still ahead, and which /proc rules out.

## 2027-01-08, a second review

**One bug was found.** This review looked at what the first one didn't: what a run does to the
programs that it reads, the notes and names in a report, ties, load, and daylight saving time. No
real clock was stepped or slept.

### The bug

**Reading a program that waits on many sockets holds it up, and costs it firings.**

- *Input.* A stream server waits in `epoll_wait` on 19,000 idle sockets (9,500 socket pairs), and on
  a monotonic timer that fires every 2.5ms. It reads each firing at once, and notes how late it is
  and how many were merged. Run `clockchange --step 45s PID` on it once.
- *The right answer.* It keeps time as it does when it isn't looked at. Rule 4 in NOTES.md says that
  "the programs that are looked at aren't disturbed".
- *What happened.* In each of ten runs, the server was held up about three times, for as long as 8ms
  to 13ms, and lost 6 to 9 firings. The report called the timer "on time", and exited with 0.
- *To compare.* With no run, the server lost one firing in ten trials. With a run, but with the same
  sockets open and not in its epoll set, it lost two in ten trials. The delay is about 2.5ms with
  5,000 sockets, and can't be seen with 1,000. So it only hurts a large server with a short tick.

### What else was tried

- 57,000 random sets of real timers, due on whole seconds so that many tie, against a model written
  for this review. It checked the numbers, CLOCK READS, "unordered", merged firings, "was ahead of"
  and "twice as close to" in the order with the change. It also checked the verdict as proposed, the
  names after it, and those in "Unknown by then". None differed. The sets had no alarms.
- 4,800 runs on an overloaded machine, with timers 0ns to 5ms apart. No order was wrong, and no clock
  jump was made up. 1,500 runs on a process that exits at about the time that it's read.
- The heading's time in about 600 zones, at four dates each, against Python's. All agreed, except that
  `TZ=localtime` is refused.
- Names with odd spaces and invisible marks, given back to `--protect` as printed. Other kinds of
  descriptor, such as epoll, inotify, io_uring and pidfd, and a timer that has a lock.
- Signals during a search, a slow reader, a non-blocking pipe, and limits on file size and open files.
- Size: 19,000 timers, each with a `--protect` of its own, took 6s.

### For the owner to decide

These are new, and were seen. The worst is first, and T is as above.

9. **A protected program can be "safe" though Linux shows that it has another kind of wall timer.**
   News has a monotonic timer descriptor, and an hourly POSIX timer on the wall clock that's due at
   T+20s. `--step 45s --protect news` is "safe", with exit code 0 and no Unknown section, though the
   step would fire that timer at once. README.md says that such timers aren't seen, but the report
   doesn't, and /proc/PID/timers lists it with its clock. Should that make the verdict "unknown"?
10. **A timer that forked workers inherit can turn the advice against the news.** Chores has a wall
    timer at T+10.5s and news one at T+60.5s, both every 100s. `--sleep 55s` suggests T until T+5s,
    which spares the news. Give three workers that inherited the chores' timer too, as `pgrep` would,
    and that timer counts as four. The window is then T+11s until T+55s, and any sleep in it holds up
    the news. NOTES.md allows this, but README.md doesn't warn of it.
11. **In the hour that repeats when daylight saving time ends, the times are ambiguous.** With
    `TZ=Europe/Berlin`, news is an hourly wall timer that's first due at 2027-10-31T02:30:00+01:00.
    `--sleep 20m --at 2027-10-31T02:50:00+02:00` gives the window "02:50:00 until" "02:09:59". Two timers
    that are an hour apart both have a NEXT DUE of 02:30:00.000. Only the heading and "To see it, add"
    have an offset. Should the other times have one on such a night?
