# Notes

## Open questions about the spec
- **Hours that wrap past midnight, with a weekday or a date.** Does "Friday, 22:00 to 06:00" cover
  Saturday 02:00? Here it doesn't: each restriction is tested by itself, at the moment in question.
- **A `start_time` that equals the `end_time`.** OCPI only wraps when the end is earlier, so here
  such hours are empty. The exception is 00:00 to 00:00, which is the whole day.
- **A restriction that can't be tested,** such as `max_current` when the timeline gives no current.
  Calling it met or unmet could name the wrong price, so the dimension is shown as undecided.
- **Which flat fee is billed, if the winner changes during a session?** The report shows the winner
  at each moment, as for any dimension, and doesn't choose among them.
- **Should the bill be added up?** The spec asks which price applies and why, so it isn't.

## Rules that must always hold
1. The price that I'm shown is from the first element that prices that dimension and whose
   restrictions all hold.
2. A match for one dimension never hides a later element's price for another.
3. The price that's shown for a stretch is right at every moment of it, even between meter readings.
4. Every moment of the session is in exactly one stretch for each dimension.
5. A dimension is shown as unpriced when nothing matches, and only then. No price is a guess.
6. Every reason that I'm given is true.
