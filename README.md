# clockchange

A radio station's engineer has to correct the clock on the machine that starts the music and the
news, and wants to know first what that would upset. clockchange reads the pending timers of running
Linux programs, and works out on paper what a clock step or a sleep would do to them. It says which
would fire early, late or twice as close together, in what order, and when the change would disturb
the least. It never changes the clock.

## Running it

Run these commands in this folder. The second needs Python 3. It starts two stand-ins called news
and music, which stop by themselves after five minutes, and prints their process ids.

    stet release -o out/clockchange
    station=$(python3 test/demo_station.py)
    out/clockchange --step 1m $station

That asks what would happen if the clock were set forward by a minute. Your ids and times will
differ from these.

    Change: step the wall clock forward by 1m, now (2027-01-08T18:21:21+00:00)
    Sampling uncertainty: 16.577us

    Timers
      TIMER           CLOCK      NEXT DUE      EVERY  EFFECT
      news[26519]:3   wall       18:28:31.000  30m    1m early
      music[26520]:3  monotonic  18:28:01.000  once   on time

    Order without the change
      #  IN         CLOCK READS   TIMER           NOTES
      1  6m39.621s  18:28:01.000  music[26520]:3
      2  7m9.621s   18:28:31.000  news[26519]:3
      3  37m9.621s  18:58:31.000  news[26519]:3

    Order with the change
      #  IN         CLOCK READS   TIMER           NOTES
      1  6m9.621s   18:28:31.000  news[26519]:3   1m early
      2  6m39.621s  18:29:01.000  music[26520]:3  was ahead of news[26519]:3
      3  36m9.621s  18:58:31.000  news[26519]:3   1m early

    Quietest moment, for the timers above
      From                  18:21:52 until 18:27:30, in 30.621s
      At worst then         1 timer is early or late
      At worst as proposed  1 timer is early or late
      To see it, add        --at 2027-01-08T18:21:52+00:00

Here the news would start a minute early, and ahead of the song. A timer is named
`program[pid]:descriptor`. IN is the time that really passes, and firings that share a number are
too close to put in order. A last section, Unknown, lists anything that couldn't be forecast.

For your own programs, give their process ids, and run it as their user or as root. Read
[the limits](#limits) before you act on a report.

| Option | Meaning |
|-|-|
| `--step LENGTH` or `--sleep LENGTH` | This is the change, so give exactly one. `--step -2.5s` sets the clock back. |
| `--at TIME` | The change is made then, and not now. The time is in RFC 3339, and can't have passed. |
| `--within LENGTH` | Firings are listed, and moments are searched, for this long. The default is 1h. |
| `--firings N` | This many firings of each timer are listed. The default is 5. |
| `--leeway LENGTH` | You need this long to make the change. The default, and the least, is 1s. |
| `--protect WHAT` | The timers of this process id or program name come first. `news:3` is just one descriptor. You can repeat it. |
| `--brief` | The report leaves out the two orders, and counts the timers that are just "on time" without listing them. |

What a change does to a timer depends on the timer's clock.

| Clock | A step | A sleep |
|-|-|-|
| wall | moves it | holds it until waking, if it comes due |
| boot | leaves it | holds it until waking, if it comes due |
| monotonic | leaves it | delays it by the whole sleep |
| wall alarm, boot alarm | as wall and boot | is ended by it |

### Asking whether a change is safe

    out/clockchange --step 1m --protect news --protect music $station

With `--protect`, the report gives a verdict on the change as proposed, and another on the quietest
moment. Each covers the whole leeway, and is the first of these that applies.

1. It's *unsafe* if a protected timer is harmed, or two of them lose their order, as they do here.
   Being only early or late is allowed in a step, but not in a sleep.
2. It's *unknown* if a protected timer may fire during the leeway, or is *spent*, which means that
   it fires once and its deadline has come. It's also unknown if anything protected is under
   Unknown.
3. Otherwise it's *safe*.

The exit code is 0 after a forecast or `--help`, 1 if there's no pending timer at all, 2 for a bad
command or time zone, and 3 if the clock jumped during the reading or the output was lost. With
`--protect`, a forecast exits with 0 if the change as proposed is safe, 4 if it's unsafe, and 5 if
it's unknown. [NOTES.md](NOTES.md) has the finer rules.

## What is proved, and what is only tested

The proofs begin after /proc has been read and `--protect` has been applied, and end at the report's
rows, times, counts and verdicts. They are about *pending* timers, which had a next time when they
were read, and take each to stay as it was then. These things are proved of any run that doesn't
panic.

- **A step never moves or harms a timer on a steady clock,** which is a monotonic or a boot clock.
- **No firing goes missing from either order, and none is made up.** Each deadline after the change
  and inside `--within` is in exactly one row, at the time that the table of clocks gives it, unless
  it comes after a timer's first `--firings` rows. A merged row has the exact count.
- **An order that is shown is real,** wherever the real deadlines are within the sampling
  uncertainty. The proof leaves out a firing that was really over before the change, and a sleep
  that has an alarm marked "may fire just before the change".
- **Every swap with a row of a lower number is found, and none is made up.** That it's judged by the
  right uncertainty, and written as "was ahead of", is only tested.
- **Every process that you ask about is accounted for.** Each pending timer is listed under Timers,
  or counted there in a brief report. Unknown lists each unread or unreadable descriptor, each timer
  that is spent at the change, and each process that has POSIX timers or no pending timer. The row
  "Unknown by then" appears exactly when a timer is spent by the end of the quietest moment.
- **A brief report keeps each timer that is protected, or that the change moves.** Its table is the
  full one less the rows that say just "on time", and its Unknown is the same. So is its verdict, if
  it's ready at the same time. That the rest is the same is only tested.
- **The quietest moment is the earliest of the best whole seconds that were searched.** It's safe if
  any of them is, and none with the same verdict does less harm to the protected timers. The search
  begins at `--at`, or else 30s after the report's now.
- **A change in that window, or in the proposed leeway, is no worse than its "At worst" row says,**
  though it may do more of a milder harm in place of a worse one.
- **Each verdict follows the three rules above,** except that a "safe" as proposed becomes "unknown"
  once its leeway is over. The row and the exit code agree on whether it's safe. That nothing is
  needlessly counted as a protected unknown is only tested.
- **"Safe" holds at every instant of the leeway or the window.** No protected timer is spent or
  harmed in a way that isn't allowed, and their next firings keep their order. Like the "At worst"
  rows, this allows for the uncertainty, and for an alarm that ends the sleep.
- **If anything is protected, exit code 0 means that the leeway was still open after the search,**
  by the wall clock. That a clock which was set back meanwhile can't hide its end is only tested.
- **If writing the report or the help fails, the exit code is 3.**

The rest is only tested.

- Scripts use the kernel's own timers to test reading /proc, telling the clocks apart, counting
  POSIX timers, and that a real deadline is within the uncertainty. The one for alarms is skipped
  without `CAP_WAKE_ALARM`, and the one for POSIX timers where Linux has no list of them.
- A script times a server that waits on 19,000 sockets, to test that looking doesn't disturb it.
- The table of clocks, the kinds of harm and the printed orders are compared with a model machine.
  No test steps or suspends a real clock, so the proofs and the model both rest on how Linux is
  documented and known to behave.
- Tests cover the options, what a `--protect` matches, which harm is worse than which, and the other
  exit codes. They also cover how the report is put together and worded, including its effects, its
  notes, and the names after a verdict or "Unknown by then".

package.stet, and the list of ports on `main`, enforce what the program can reach. It can read only
/proc and time zone files, it can't write a file, and it has no call that sets a clock. It may run
`/bin/ls -lnq` on a process's descriptors, from src/links.stet, and nothing else. Those limits don't
cover what ls itself does.

## Limits

Some timers can't be seen, or aren't what they seem.

- Only timer descriptors (timerfd) are forecast, as they are set now. A program that waits in
  `sleep` or a `poll` timeout, or that sets a new timer later, may be disturbed too.
- Linux doesn't show when a POSIX timer (`timer_create`) is due, so those are only counted under
  Unknown. **If /proc/self/timers doesn't exist, they aren't even counted,** and their program can
  be called safe. That's so on a kernel built without `CONFIG_CHECKPOINT_RESTORE`. A timer that was
  set by `alarm` or `setitimer` is never counted.
- A one-time timer that has fired and isn't set again isn't seen, so its program can be "safe". So
  can a timer whose program is told of the change, though that program may set it again.
- A spent timer doesn't count as harm, since nobody knows what its program sets next. Check the row
  "Unknown by then" before you trust "no known timer is disturbed".
- A stopped alarm still looks pending. So where an alarm ends the sleep, EFFECT also says what
  happens if none does.
- A timer that forked workers inherit counts once for each, which can sway the advice. `--protect`
  guards against that.
- A process whose first thread has exited is unknown, unless you give the id of another of its
  threads. A process is also unknown if /bin/ls can't list its descriptors.

A report doesn't weigh or show everything.

- **A verdict only weighs the order of each timer's next firing.** A safe change may swap later
  ones, as the two orders show, and may bring two protected timers much closer together.
- "Twice as close" is only noted within one timer, or between neighbors in the order. It takes a
  timer to have fired one interval before its next firing, even if it has yet to start.
- A brief report can leave out a timer that "At worst as proposed" counts, or a live alarm that is
  due after a stopped one.
- The search tries only whole seconds, so a moment between two may be quieter, and its answer may
  begin up to a second past `--within`. Without `--at`, it skips the first 30s to leave you time to
  act, so now may be quieter too.
- Time zones under right/, which count leap seconds, are refused.

A report also takes time to make.

- ls takes about 2ms for each process. The search takes about a second for a day of 100 timers, and
  grows with both. Protecting every timer makes it take about twice as long.
- A long search uses up some of your time to act, and can outlast the proposed leeway. A "safe" then
  becomes "unknown: the leeway ended before the report was ready". **A longer `--leeway` avoids
  this.** Make it long enough for printing the report and making the change too, since those come
  after the check.
