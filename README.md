# clockchange

Reads the pending timers of running Linux programs, and works out on paper what a clock step or a
sleep would do to them: which fire early, late or twice as close together, in what order, and when
the change would disturb the least. It never changes the clock.

Build it with `stet release -o out/clockchange`. Run it as the programs' user, or as root.

    out/clockchange --step 1m $(pgrep -x 'news|music')      # set the clock forward by a minute
    out/clockchange --step -2.5s $(pgrep -x 'news|music')   # or back
    out/clockchange --sleep 10m --within 6h --leeway 30s $(pgrep -x 'news|music')

| Option | Meaning |
|-|-|
| `--step LENGTH` or `--sleep LENGTH` | The change. Give exactly one. |
| `--at TIME` | When it's made, in RFC 3339. The default is now. |
| `--within LENGTH` | How far past the change to list firings and to search. The default is 1h. |
| `--firings N` | How many firings of each timer to list. The default is 5. |
| `--leeway LENGTH` | How long the quietest moment has to last. The default, and the least, is 1s. |

It exits with 0 after a forecast, 1 if it found no pending timer at all, 2 for a bad command or time
zone, and 3 if the clock jumped while it was reading or the output was lost.

## Reading the report

    Change: step the wall clock forward by 1m, now (2027-01-08T06:12:52+00:00)
    Sampling uncertainty: 6.713us

    Timers
      TIMER          CLOCK      NEXT DUE      EVERY  EFFECT
      news[3708]:3   wall       06:15:01.000  30m    1m early
      music[3709]:3  monotonic  06:14:31.133  once   on time

    Order without the change
      #  IN         CLOCK READS   TIMER          NOTES
      1  1m39.123s  06:14:31.133  music[3709]:3
      2  2m8.99s    06:15:01.000  news[3708]:3
      3  32m8.99s   06:45:01.000  news[3708]:3

    Order with the change
      #  IN         CLOCK READS   TIMER          NOTES
      1  1m8.99s    06:15:01.000  news[3708]:3   1m early
      2  1m39.123s  06:15:31.133  music[3709]:3  was ahead of news[3708]:3
      3  31m8.99s   06:45:01.000  news[3708]:3   1m early

    Quietest moment, for the timers above
      From                  06:12:53 until 06:14:00, in 990.389ms
      At worst then         1 timer is early or late
      At worst as proposed  1 timer is early or late
      To see it, add        --at 2027-01-08T06:12:53+00:00

    Unknown
      bash[1421]  no pending timer could be read; it may keep time in another way

A timer is named `program[pid]:descriptor`. IN is time that really passes, and early and late are
measured by it. Firings that share a number are unordered. Times are local.

| Clock | A step | A sleep |
|-|-|-|
| wall | moves it | holds it until waking, if it comes due |
| boot | leaves it | holds it until waking, if it comes due |
| monotonic | leaves it | delays it by the whole sleep |
| wall alarm, boot alarm | as wall and boot | is ended by it |

Only timer descriptors (timerfd) are seen, as they are set now. A program that waits in `sleep`, a
`poll` timeout or a POSIX timer, or that sets a new timer later, may be disturbed too. The search
takes about a second for a day of 100 timers, and grows with both.

## What is proved, and what is tested

Proved, of the arithmetic on sampled timers:

- A step never moves a firing on a steady clock, and never counts as harm to such a timer.
- A firing that was due by the time of the change doesn't move, and no other comes before the change
  has ended. Only a step forward makes one early, and by no more than the step.
- Sorting keeps every firing, and gives two of them different places only if they are further apart
  than the uncertainty, which is at least that of every timer's reading. For a change of a given
  length, two firings that are still to come and are that far apart really come in that order.
- Of the slots that the search tries, it picks the earliest with the least harm. No instant in a
  slot ranks worse for a timer than the harm that is counted for it.

Only tested:

- Telling which clock a timer is on, reading /proc, and listing processes as unknown. Scripts try
  these on the kernel's own timers, apart from alarms, and check the order against known deadlines.
- Merged firings, alarms that end a sleep and the kinds of harm, against a model machine that runs
  tick by tick. No test steps or suspends a real clock, so the model rests on how Linux is
  documented and known to behave.
- Choosing the slots, adding up the harm in one, and the wording of the report.

Enforced by the limits in package.stet: the program can read only /proc and time zone files. It
can't write a file, or run or signal a program, and it has no call that sets a clock.
