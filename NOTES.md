# Notes

## Rules that must always hold
1. At every moment of a stretch, even between meter readings, the price that I'm shown is from the
   first element that prices that dimension and whose restrictions all hold, whatever matches for
   another dimension.
2. Every moment of the session is in exactly one stretch for each dimension.
3. No price or total is a guess. A dimension is unpriced just when nothing matches. Every choice
   that I'm shown for an undecided stretch could be the real one, and the real one is among them.
4. Every reason that I'm given is true, and no element that bears on the price goes unmentioned.
5. The bill agrees with the report: every billed kWh and second is on exactly one line, at the price
   that the report shows for it, and only `step_size` adds more, by less than one step.
6. Before any limit, the lines add up exactly to the totals, also in cents.
7. With `--cents`, each total, also on a "Before" line, is the four-decimal one to the nearest cent.
   No cost moves by a cent or more, so one in whole cents doesn't move. A line's two costs stay equal
   if they were, and never change places.
8. Only a bill refuses a tariff for its `vat`, `step_size` or price limits, or for a price's size or
   digits.
9. Every warning is true, and none changes a price, a stretch or a total. No unknown field of a
   tariff, an element or a component goes unmentioned.
10. An offset that a refusal suggests is accepted for that time.

## Reading a tariff
- A tariff only needs `currency` and `elements`, and a component only `type` and `price`. Nothing is
  checked inside `tariff_alt_text`, `energy_mix` or an unknown field.
- Brackets in `start_date_time` and `end_date_time` are ignored, and the offset decides.
- A null restriction or an empty `day_of_week` restricts nothing. A restriction that OCPI 2.2.1 has
  is refused if OCPI doesn't allow its value, as in `"reservation": false`.
- A missing `start_time` or `end_time` is the start or the end of the day. `24:00` is refused, as in
  OCPI, which writes it as `00:00`. An `end_time` of 23:59 leaves out the day's last minute.
- A `start_time` that equals the `end_time` makes empty hours, with a warning. The exception is 00:00
  to 00:00, which is the whole day.
- If an element has two prices for one dimension, the first is used, with a warning.
- In both files, kWh, kW and amperes are refused if they're negative, have more than OCPI's four
  decimal places, or exceed 100 billion.
- A bill refuses these anywhere in the tariff, even in a component that's never used. Null counts as
  missing.
  - A `step_size` that isn't a whole number from 0 to 100 billion.
  - A `vat`, `excl_vat` or `incl_vat` that wouldn't be accepted as a kWh limit. Like one, it may
    be in quotes if it has 16 digits or more, which a price or a `step_size` may not.
  - A price with a nonzero digit beyond 20 decimals, or beyond 100 billion either way.
  - A limit without `excl_vat`, or a `min_price` amount above the same amount of `max_price`.

## Reading a timeline
- An unknown field is refused.
- A reading's local time has to be a whole second, in the years 0 to 9999. `24:00` is the next
  midnight, and a 60th second is the next minute. A time that the clocks skip is refused.
- A time that happens twice is refused with its two offsets, the earlier moment's first. If either
  has seconds, as some old ones do, the refusal gives the two times in UTC instead. It doesn't look
  at the other readings, which still have to be in order.
- The `Z` or the offset alone gives the moment, so `17:00+01:00[UTC]` is 16:00 in UTC.

## The report
- Elements are numbered from 1 in the report. An error's JSON path counts from 0.
- A stretch also breaks when the car starts or stops charging, except for the flat fee. Energy and
  charging time are marked as not billed while parking, and parking time while charging.
- Breaks are found exactly, and shown rounded down to the second and to 0.0001 kWh. Times show their
  offset from UTC only if the clocks change during the session.
- Duration is real time since the first reading, whatever the clocks do, and includes parking.
- Each restriction is tested by itself, at the moment in question, also when hours wrap past
  midnight. So "Friday, 22:00 to 06:00" doesn't cover Saturday 02:00.
- A choice, including "or else unpriced", is listed just if it wins at the current that the timeline
  gives, or if there's none, at some current of 0 A or more. An unsupported restriction may hold or
  not, independently in each element. If one choice is left, it's shown as an ordinary price, or as
  Unpriced. A stretch doesn't break where only a dropped choice changes.
- An unlisted element before the last choice "doesn't apply" if at every moment of the stretch one of
  its restrictions is known to fail. Otherwise it "can't win at any current". Being unpriced comes
  after every element.
- An element that doesn't apply is shown with the restrictions that fail throughout the stretch, or
  if there are none, with those that fail at some moment.
- An element after the last choice is only mentioned if all of its restrictions are known to hold at
  some moment of the stretch.

## The warnings
- They come in this order, and unknown fields in the order written:
  1. `start_date_time`, `end_date_time`, and without `--bill`, that the price limits are left out.
  2. The unknown fields of the tariff, then of `min_price`, then of `max_price`.
  3. For each element: two prices for one dimension, empty hours, its own unknown fields, its
     components', parking, and a reservation.
  4. Crossings, from the lowest limit up.
- Crossings of a power limit are counted over the whole session, however far apart they are. Every
  `min_power` and `max_power` counts, even in an element that never applies.

## The bill
- A stretch's quantity is the difference between its ends, as the report shows them. A stretch that
  isn't billed, or whose quantity is zero, plays no part, even if it's undecided.
- Dimensions come in the report's order. Each has one line for each winning element, one for all
  that's unpriced and one for all that's undecided, in order of first appearance. Unpriced costs
  nothing. The flat fee always has exactly one line, however short its stretch.
- A cost is the line's quantity times the exact price, which may be negative. It's rounded once to
  four decimals, halves away from zero. The cost with VAT is that rounded cost plus the component's
  `vat` percent, rounded likewise. Without `vat`, the line ends "(no VAT)", and its cost counts in
  both totals.
- A VAT rate is shown as it's written. No amount is shown as `-0.0000` or `-0.00`.
- `step_size` is in Wh or seconds, and applies once for a session. All priced energy together is
  rounded up to a multiple of the `step_size` of its last priced stretch. Any extra is billed at that
  stretch's price and VAT, on a line that ends the dimension. The same goes for parking time if any
  is priced, and otherwise for charging time, never both. A missing or zero `step_size` rounds
  nothing, and a flat fee is never stepped.
- `min_price` is applied, and then `max_price`. A limit's `excl_vat` bounds the first total and its
  `incl_vat` the second, independently. Once the VAT is unknown, it stays so.
- An undecided bill has no `step_size` or limit lines.
- A bill's notes leave out the report's last one, on what's left out.
- With `--cents`, a "Before" line stays even if it now reads the same as the total, and a limit that
  isn't in whole cents is rounded too. Each cost of an undecided bill gets its nearest cent.
- If the nearest cents don't add up, the costs take turns. Each gets its nearest cent if the rest can
  still make up both totals, and otherwise the cent on its other side. If the costs without VAT, or
  those with it, already add up, they go first. Apart from that, those closest to a whole cent go
  first, and ties go in the order printed. A "Rounding" line, of 0.01 or -0.01, follows the lines
  just if no such rounding adds up.
