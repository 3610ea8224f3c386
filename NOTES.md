# Notes

## Open questions about the spec

- **What is "twice as close together"?** Taken to mean that the gap between two firings shrinks to
  half or less. It is reported both for two firings of one timer and for neighbors in the order.
- **What does "disturb the least" weigh?** From worst to mildest: an alarm that ends the sleep, a
  lost firing, a timer whose firings come twice as close, a timer that comes due during the change,
  and a timer that is only early or late. Any amount of a milder harm is preferred to one more of a
  worse. Every timer counts the same, and the order of different timers isn't weighed.
- **Early or late by which clock?** By the time that really passes. After a step of +30s, a timer
  set for 06:00 still fires when the clock reads 06:00, and is reported as 30s early.

## Rules that must always hold

1. A timer on a steady clock never moves when only the wall clock is stepped.
2. Two firings that are closer together than the sampling uncertainty are never shown in an order.
3. A process with no readable timers is listed as unknown, and never passed off as undisturbed.
4. The real clock is never changed, and the programs that are looked at aren't disturbed.
5. No firing goes missing on paper: each one is delivered, alone or merged, and never before the
   change that moved it.
6. The suggested moment is the earliest of the least disturbing ones, and making the change anywhere
   in it is no worse than the report says.
