# clockchange

Reads the pending timers of running Linux programs, and works out on paper what a clock step or a
sleep would do to them: which fire early, late or twice as close together, in what order, and when
the change would disturb the least. It never changes the clock.

Build it with `stet release -o out/clockchange`. Run it as the programs' user, or as root. It needs
/bin/ls, which it runs once for each process.

    out/clockchange --step 1m $(pgrep -x 'news|music')      # set the clock forward by a minute
    out/clockchange --step -2.5s $(pgrep -x 'news|music')   # or back
    out/clockchange --sleep 10m --within 6h --leeway 30s $(pgrep -x 'news|music')
    out/clockchange --step 1m --protect news --protect music $(pgrep -x 'news|music|chores')

| Option | Meaning |
|-|-|
| `--step LENGTH` or `--sleep LENGTH` | The change. Give exactly one. |
| `--at TIME` | When it's made, in RFC 3339. The default is now. |
| `--within LENGTH` | How far past the change to list firings, and how long a span to search. The default is 1h. |
| `--firings N` | How many firings of each timer to list. The default is 5. |
| `--leeway LENGTH` | How long the quietest moment has to last. The default, and the least, is 1s. |
| `--protect WHAT` | A process id or a program's name, whose timers come first. `news:3` is just that descriptor. It may be repeated. |
| `--brief` | Leave out the two orders, and the timers that are on time. |

It exits with 0 after a forecast or `--help`, 1 if it found no pending timer at all, 2 for a bad
command or time zone, and 3 if the clock jumped while it was reading or the output was lost. With
`--protect`, 0 means that the change as proposed is safe, and 4 and 5 that it's unsafe or unknown.
Codes 1, 2 and 3 come first.

Time zones under right/, which count leap seconds, are refused.

## Reading the report

    Change: step the wall clock forward by 1m, now (2027-01-08T06:12:52+00:00)
    Sampling uncertainty: 6.713us

    Timers
      TIMER          CLOCK      NEXT DUE      EVERY  EFFECT
      news[3708]:3   wall       06:15:01.000  30m    1m early
      music[3709]:3  monotonic  06:14:31.133  once   on time

    Order without the change
      #  IN         CLOCK READS   TIMER          NOTES
      1  1m39.123s  06:14:31.133  music[3709]:3
      2  2m8.99s    06:15:01.000  news[3708]:3
      3  32m8.99s   06:45:01.000  news[3708]:3

    Order with the change
      #  IN         CLOCK READS   TIMER          NOTES
      1  1m8.99s    06:15:01.000  news[3708]:3   1m early
      2  1m39.123s  06:15:31.133  music[3709]:3  was ahead of news[3708]:3
      3  31m8.99s   06:45:01.000  news[3708]:3   1m early

    Quietest moment, for the timers above
      From                  06:13:23 until 06:14:00, in 30.99s
      At worst then         1 timer is early or late
      At worst as proposed  1 timer is early or late
      To see it, add        --at 2027-01-08T06:13:23+00:00

    Unknown
      bash[1421]  no pending timer could be read; it may keep time in another way

A timer is named `program[pid]:descriptor`. IN is time that really passes, and early and late are
measured by it. Firings that share a number are unordered. A row says "was ahead of" if it has
swapped with any row of a lower number, and names the one that had been due last.

Times are local. One that occurs twice, as when summer time ends, is followed by its offset from UTC,
as in `02:30:00.000+01:00`.

"Twice as close" is a gap that is halved or less. It's only noted within one timer, or between
neighbors in the order, so two firings with another number between them get no such note.

The search for the quietest moment tries whole seconds from `--at` on. Without `--at` it begins 30s
after the timers were read, to leave time to act, so now may be quieter than what it suggests. A
long search uses up some of that time. An `--at` that has passed is refused.

A timer that fires once is *spent* from its sampled deadline on, and the report can't know what its
program sets next. One that is spent at the change is listed under Unknown as well as Timers. Those
that are spent by the end of the quietest moment are named in a row "Unknown by then", five at most.
A spent timer doesn't count as harm, so check that row before you trust "no known timer is
disturbed".

| Clock | A step | A sleep |
|-|-|-|
| wall | moves it | holds it until waking, if it comes due |
| boot | leaves it | holds it until waking, if it comes due |
| monotonic | leaves it | delays it by the whole sleep |
| wall alarm, boot alarm | as wall and boot | is ended by it |

Only timer descriptors (timerfd) are forecast, as they are set now. A program that waits in `sleep`
or a `poll` timeout, or that sets a new timer later, may be disturbed too. An alarm that has been
stopped still looks pending, so where an alarm ends the sleep, EFFECT also says what happens if none
does. A process whose first thread has exited is unknown, unless you give the id of another of its
threads. The search takes about a second for a day of 100 timers, and grows with both.

Reading a descriptor that watches many others, such as an epoll set, would hold up its program. So
`ls` shows which descriptors are something other than timers, and those are never read. That takes
about 2ms for each process. If `ls` can't list them, the process is unknown.

Linux lists a process's POSIX timers (`timer_create`), but not their next times. So a process that
has any, set or not, gets a row under Unknown that counts them. Those on CPU time don't count.
**Where Linux gives no list, there's no row,** and such a program can be called safe. A kernel that
was built without `CONFIG_CHECKPOINT_RESTORE` has none, so check that /proc/self/timers exists. Nor
does the list have a timer that was set by `alarm` or `setitimer`.

## Protecting timers

`--protect` covers each given process that has that id, or that whole name as the report shows it.
Digits alone are an id, and a final colon and digits are a descriptor. One that is empty or matches
no given process is refused. A protected timer's EFFECT ends with "; protected", and a protected
descriptor that has no other row is listed under Unknown.

    Quietest moment, for the timers above
      From                   06:17:01 until 06:19:40, in 4m8.99s
      At worst then          1 timer is early or late
      At worst as proposed   1 timer is early or late
      Protected then         safe
      Protected as proposed  unsafe: news[3708]:3, music[3709]:3
      To see it, add         --at 2027-01-08T06:17:01+00:00

A moment, with its leeway, gets the first of these verdicts that applies. A sleep is judged whole,
even if an alarm would end it.

1. *Unsafe*, if a protected timer is harmed at its worst instant, or two of them lose their order.
   Being only early or late is allowed in a step, but not in a sleep.
2. *Unknown*, if a protected timer is spent or may fire during the leeway, or a protected process or
   descriptor has a row under Unknown.
3. *Safe*.

Without `--at`, the proposed leeway begins when the timers are read, and a long search can outlast
it. If it has ended by the time the search is done, with `--at` or without, a "Protected as proposed"
that would be "safe" says "unknown: the leeway ended before the report was ready", and the exit code
is 5. **A longer `--leeway` avoids this.** Make it long enough for printing the report and making the
change too, since those come after the check.

Two timers *lose their order* if one was due more than the sampling uncertainty after the other, and
no longer comes more than that after it, with the change made as the leeway begins. **Only each
timer's next firing is weighed,** so a safe change may still swap later ones. The two orders show
those.

The search prefers safe to unknown, and unknown to unsafe. Then it takes the least harm to protected
timers, then the least harm to all, and then the earliest. The window lasts while the verdict and
both harms stay the same. "Protected then" names the causes for the window's first second, five at
most. The "At worst" rows count every timer, so "At worst then" may be the worse of the two.
Protecting every timer makes the search take about twice as long.

## A brief report

With `--brief`, the report is the heading, Timers, the quietest moment and the whole of Unknown.
Timers leaves out each timer whose whole EFFECT is "on time", and counts them. The heading, the
quietest moment and the exit code still weigh every timer. `--firings` is checked, but has nothing to
list.

    Timers
      TIMER         CLOCK  NEXT DUE      EVERY  EFFECT
      news[3708]:3  wall   06:15:01.000  30m    1m early
      3 timers that are on time are left out.

## What is proved, and what is tested

The proofs are about *pending* timers: those that had a next time when they were read. A repeating
timer that is waiting to be read isn't pending, and nor is a one-time timer that had already fired.
They take each one to stay as /proc showed it, so they don't cover an alarm that was stopped, or a
timer that its program sets again. Proved, for any run that doesn't panic:

- **A step never moves a timer on a steady clock.** Each of its firings is listed at its old time,
  unmerged, and the step never counts as harm to it.
- **No firing goes missing from either order, and none is made up.** Each deadline after the change
  and inside `--within` is in exactly one row, at the time that the table above gives it. So is any
  later one that comes by the time of some row. A merged row has the exact count, and the only
  firings left out come after a timer's first `--firings` rows. Nothing comes before the change has
  ended, and only a step forward makes a firing early, by no more than the step. The first alarm in
  a sleep ends it.
- **An order that is shown is real.** Two rows have different numbers only if they are further apart
  than the uncertainty, which is that of the slowest timer's reading. They then come in that
  order wherever the real deadlines are within the uncertainty, even if an alarm ends the sleep. The
  proof leaves out a firing that was really over before the change. It says nothing of a sleep that
  has an alarm marked "may fire just before the change", which may not end the sleep at all.
- **Every swap with a row of a lower number is found, and none is made up.** The row that is picked
  to be named is the one that had been due last. That it's judged by the right uncertainty, and
  written as "was ahead of", is only tested.
- **Every process that was asked for is fully accounted for, in whichever report is printed.** Each
  pending timer has a row under Timers, or else the report is brief and the number left out includes
  it. Each unread or unreadable descriptor has a row under Unknown. So has a process with no pending
  timer, and one with POSIX timers has a row that counts them.
- **`--brief` never leaves out a pending timer that is protected, or that the change moves.** If an
  alarm cuts a sleep short, it also keeps each timer that the whole sleep would move, except other
  alarms.
- **The brief table is the full one, less the rows that say just "on time", and Unknown is the same
  in both reports.** If the two are ready at the same time, they have the same verdict, and so the
  same exit code. That the rest is the same, refusals included, is only tested.
- **A timer that is spent at the change has a row under Unknown.** The quietest moment has the row
  "Unknown by then" exactly when a timer is spent by its end. The names in that row are only tested.
- **Without `--at`, the quietest moment is at least 30s after the report's now.** The search begins
  just then, or at `--at` if that is given.
- **The quietest moment is the earliest of the quietest whole seconds,** of those in the `--within`
  after the search begins. Each timer is judged by its worst instant in the leeway, and by the whole
  sleep. With `--protect`, quieter means better by the verdict and then by the two harms. The moment
  may begin up to a second past that span, and one between two seconds may be quieter.
- **A change anywhere in the window is no worse than "At worst then",** and one in the proposed
  leeway is no worse than "At worst as proposed". It may do more of a milder harm in place of a worse
  one. That's so wherever the real deadlines are within the uncertainty, even if an alarm ends the
  sleep.
- **Each verdict follows the three rules above,** except that a "safe" as proposed becomes "unknown"
  once its leeway is over. Its row says "safe" exactly if it is, and the exit code is that of the
  verdict as proposed. A protected process or descriptor that has no pending timer or couldn't be
  read is never safe, and nor is a protected process with POSIX timers. That nothing else is counted
  as such is only tested.
- **"Safe" holds at every instant of the proposed leeway, or of the window.** No protected timer is
  spent, or harmed in a way that isn't allowed. Their next firings keep their order, though they may
  come much closer together, and later ones may swap. This too allows for the uncertainty and for
  alarms.
- **If anything is protected, exit code 0 means that the wall clock was read after the search, and
  the leeway was still open.** That a clock which was set back meanwhile doesn't hide the end of the
  leeway is only tested.
- **If any second that was searched is safe, so is the quietest moment.** No second with the same
  verdict does less harm to the protected timers, whatever it does to the others.
- **If writing the report or the help fails, the exit code is 3.**

The proofs begin after /proc has been read and `--protect` has been applied. They end at the rows of
the tables, and for the quietest moment at its times, counts and verdicts. The rest is only tested:

- Reading /proc, telling which clock a timer is on, counting POSIX timers, and that a real deadline
  is within the uncertainty of the sampled one. Scripts try these on the kernel's own timers, and
  check the order against known deadlines. The one for alarms is skipped without `CAP_WAKE_ALARM`,
  and the one for POSIX timers where Linux has no list of them.
- That looking doesn't disturb a program. One test counts the files that are read, and a script
  times a real server that waits on 19,000 sockets.
- That the table of clocks and the kinds of harm match a model machine that runs tick by tick. The
  printed orders are compared with it too. No test steps or suspends a real clock, so both the
  proofs and the model rest on how Linux is documented and known to behave.
- Which kind of harm is worse than which. The proofs use the program's own ranking.
- Reading the options, accepting a valid command, and using the lengths and counts that it gives.
- Putting the two orders, the brief table and the quietest moment into the report. Its wording and
  layout, including the effects, the notes and the times.
- Which processes and descriptors a `--protect` covers, and which names follow "unsafe" or
  "unknown". The names of timers are compared with trying every instant and every pair.
- The other exit codes. A clock that jumps is simulated, and a full disk and a closed pipe are real.

Enforced by the limits in package.stet, and by the list of ports on `main`: the program can read
only /proc and time zone files, and run only `/bin/ls -lnq`, which is also checked at run time. It
can't write a file, and it has no call that sets a clock. The limits don't cover what ls itself does.
