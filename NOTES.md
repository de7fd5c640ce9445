# Notes

## Open questions about the spec
- **Which flat fee is billed, if the winner changes during a session?** The report shows the winner
  at each moment, as for any dimension, and doesn't choose among them.
- **Should the bill be added up?** The spec asks which price applies and why, so it isn't.

## Rules that must always hold
1. The price that I'm shown is from the first element that prices that dimension and whose
   restrictions all hold.
2. A match for one dimension never hides a later element's price for another.
3. The price that's shown for a stretch is right at every moment of it, even between meter readings.
4. Every moment of the session is in exactly one stretch for each dimension.
5. A dimension is shown as unpriced when nothing matches, and only then. No price is a guess.
6. Every reason that I'm given is true, and no element that bears on the price goes unmentioned.
7. Every choice that I'm shown for an undecided stretch could be the real one, and the real one is
   always among them.

## Other rules
- Elements are numbered from 1 in the report. An error's JSON path counts from 0.
- A stretch also breaks when the car starts or stops charging, except for the flat fee. Energy and
  charging time are marked as not billed while parking, and parking time while charging.
- A choice is listed just if it wins at the current that the timeline gives, or if there's none, at
  some current of 0 A or more. That goes for each doubtful element, the closing "from element N" and
  "or else unpriced". An unsupported restriction may hold or not, independently in each element.
- If one choice is left, it's shown as an ordinary price, or as Unpriced. A stretch doesn't break
  where only a dropped choice changes.
- An unlisted element before the last choice "doesn't apply" if at every moment of the stretch one of
  its restrictions is known to fail. Otherwise it "can't win at any current". Being unpriced comes
  after every element.
- An element after the last choice is only mentioned if all of its restrictions are known to hold at
  some moment of the stretch.
- Breaks are found exactly, and shown rounded down to the second and to 0.0001 kWh.
- Duration is real time since the first reading, whatever the clocks do, and includes parking.
- Times show their offset from UTC only if the clocks change during the session.
- A reading's local time has to be a whole second, in the years 0 to 9999. `24:00` is the next
  midnight, and a 60th second is the next minute.
- Each restriction is tested by itself, at the moment in question, also when hours wrap past
  midnight. So "Friday, 22:00 to 06:00" doesn't cover Saturday 02:00.
- A `start_time` that equals the `end_time` makes empty hours, with a warning. The exception is 00:00
  to 00:00, which is the whole day.
- An `end_time` of 23:59 is taken as written, which leaves out the day's last minute.
- A missing `start_time` or `end_time` is the start or the end of the day. `24:00` is refused, as in
  OCPI, which writes it as `00:00`.
- A restriction that can't be tested, such as `max_current` when the timeline gives no current, is
  never taken as met or as unmet. If the price depends on it, the price is undecided.
- Without `kw`, the average power between two readings decides a price, and leaves no doubt.
- A null restriction or an empty `day_of_week` restricts nothing. A restriction that OCPI 2.2.1
  doesn't have can't be tested. One that it has is refused if OCPI doesn't allow its value, as in
  `"reservation": false`.
- If an element has two prices for one dimension, the first is used, with a warning.
- A tariff only needs `currency` and `elements`, and a component only `type` and `price`. Unknown
  fields are ignored in a tariff, and refused in a timeline.
- Each field of an element other than `price_components` and `restrictions` gets a warning, whatever
  its value, and also with `--brief`. These follow that element's other warnings, in the order
  written. Unknown fields of the tariff itself, or of a component, get none.
- A price is shown as it's written. Other kWh, kW and amperes are refused if they're negative, have
  more than OCPI's four decimal places, or exceed 100 billion.
