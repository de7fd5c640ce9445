# Notes

## Open questions about the spec
- Should a tariff's `start_date_time` or `end_date_time` also be refused for what's in brackets?
  Today only a reading's time is. Those two only bear on a warning, and a tariff has no `time_zone`,
  so their offset is used and any brackets are ignored.

## Rules that must always hold
1. The price that I'm shown is from the first element that prices that dimension and whose
   restrictions all hold.
2. A match for one dimension never hides a later element's price for another.
3. The price that's shown for a stretch is right at every moment of it, even between meter readings.
4. Every moment of the session is in exactly one stretch for each dimension.
5. A dimension is shown as unpriced when nothing matches, and only then. No price is a guess.
6. Every reason that I'm given is true, and no element that bears on the price goes unmentioned.
7. Every choice that I'm shown for an undecided stretch could be the real one, and the real one is
   always among them.
8. The bill agrees with the report: every billed kWh and second is on exactly one line, at the price
   that the report shows for it, and only `step_size` adds more, by less than one step.
9. Before any limit, the lines add up exactly to the totals, also in cents, and no total is a guess.
10. Without `--bill`, a tariff's `vat`, `step_size` and price limits are never refused, and nor is a
    price for its size or its digits.
11. With `--cents`, the total that I'm shown is the four-decimal total, to the nearest cent.
12. With `--cents`, no amount moves by a cent or more, and one that's already in whole cents doesn't
    move.
13. Without `--cents`, nothing is rounded to cents.
14. Every warning is true, and none changes a price, a stretch or a total.
15. No unknown field of a tariff, an element or a component goes unmentioned.
16. An offset that a refusal suggests is accepted for that time.

## Other rules
- Elements are numbered from 1 in the report. An error's JSON path counts from 0.
- A stretch also breaks when the car starts or stops charging, except for the flat fee. Energy and
  charging time are marked as not billed while parking, and parking time while charging.
- A choice is listed just if it wins at the current that the timeline gives, or if there's none, at
  some current of 0 A or more. That goes for each doubtful element, the closing "from element N" and
  "or else unpriced". An unsupported restriction may hold or not, independently in each element.
- If one choice is left, it's shown as an ordinary price, or as Unpriced. A stretch doesn't break
  where only a dropped choice changes.
- An unlisted element before the last choice "doesn't apply" if at every moment of the stretch one of
  its restrictions is known to fail. Otherwise it "can't win at any current". Being unpriced comes
  after every element.
- An element after the last choice is only mentioned if all of its restrictions are known to hold at
  some moment of the stretch.
- Breaks are found exactly, and shown rounded down to the second and to 0.0001 kWh.
- Duration is real time since the first reading, whatever the clocks do, and includes parking.
- Times show their offset from UTC only if the clocks change during the session.
- A reading's local time has to be a whole second, in the years 0 to 9999. `24:00` is the next
  midnight, and a 60th second is the next minute.
- A time that happens twice is refused with its two offsets, the earlier moment's first. If either
  has seconds, as some old ones do, the refusal gives the two times in UTC instead. It doesn't look
  at the other readings, which still have to be in order.
- A reading's brackets have to follow `Z` or an offset, which alone gives the moment. So
  `17:00[UTC]` is refused, and `17:00+01:00[UTC]` is 16:00 in UTC.
- Each restriction is tested by itself, at the moment in question, also when hours wrap past
  midnight. So "Friday, 22:00 to 06:00" doesn't cover Saturday 02:00.
- A `start_time` that equals the `end_time` makes empty hours, with a warning. The exception is 00:00
  to 00:00, which is the whole day.
- An `end_time` of 23:59 is taken as written, which leaves out the day's last minute.
- A missing `start_time` or `end_time` is the start or the end of the day. `24:00` is refused, as in
  OCPI, which writes it as `00:00`.
- A restriction that can't be tested, such as `max_current` when the timeline gives no current, is
  never taken as met or as unmet. If the price depends on it, the price is undecided.
- Without `kw`, the average power between two readings decides a price, and leaves no doubt.
- Crossings of a power limit are counted over the whole session, however far apart they are. Every
  `min_power` and `max_power` counts, even in an element that never applies.
- A null restriction or an empty `day_of_week` restricts nothing. A restriction that OCPI 2.2.1
  doesn't have can't be tested. One that it has is refused if OCPI doesn't allow its value, as in
  `"reservation": false`.
- If an element has two prices for one dimension, the first is used, with a warning.
- A tariff only needs `currency` and `elements`, and a component only `type` and `price`. Unknown
  fields are ignored in a tariff, and refused in a timeline.
- Nothing is checked inside `tariff_alt_text`, `energy_mix` or an unknown field.
- The warnings come in this order, and unknown fields in the order written:
  1. `start_date_time`, `end_date_time`, and that the price limits are left out.
  2. The unknown fields of the tariff, then of `min_price`, then of `max_price`.
  3. For each element: two prices for one dimension, empty hours, its own unknown fields, its
     components', parking, and a reservation.
  4. Crossings, from the lowest limit up.
- A price is shown as it's written. Other kWh, kW and amperes are refused if they're negative, have
  more than OCPI's four decimal places, or exceed 100 billion.

## Other rules of the bill
- A stretch's quantity is the difference between its ends, as the report shows them. A stretch that
  isn't billed, or whose quantity is zero, plays no part, even if it's undecided.
- Dimensions come in the report's order. Each has one line for each winning element, one for all
  that's unpriced and one for all that's undecided, in order of first appearance. Unpriced costs
  nothing.
- The flat fee has exactly one line: its first stretch, however short, that isn't Unpriced, or else
  "Flat fee: unpriced".
- A cost is the line's quantity times the exact price, which may be negative. It's rounded once to
  four decimals, halves away from zero, and is never shown as `-0.0000`.
- The cost with VAT is that rounded cost plus the component's `vat` percent, rounded likewise. A rate
  is shown as it's written. Without `vat`, the line ends "(no VAT)", and its cost counts in both
  totals.
- `step_size` is in Wh or seconds, and applies once for a session. All priced energy together is
  rounded up to a multiple of the `step_size` of its last priced stretch. Any extra is billed at that
  stretch's price and VAT, on a line that ends the dimension.
- The same goes for parking time if any is priced, and otherwise for charging time, never both. A
  missing or zero `step_size` rounds nothing, and a flat fee is never stepped.
- `min_price` is applied, and then `max_price`. A limit's `excl_vat` bounds the first total and its
  `incl_vat` the second, independently. If a limit without `incl_vat` changes the first, the second
  becomes "(VAT unknown)", and stays so. Each limit that changes a total adds a "Before" line.
- If any line is undecided, so is the total, and there are no `step_size` or limit lines. The exit
  code is still 0.
- The bill has no warning that `min_price` or `max_price` is left out, and no note on what is.
- These are refused anywhere in the tariff, even in a component that's never used. Null counts as
  missing.
  - A `step_size` that isn't a whole number from 0 to 100 billion.
  - A `vat`, `excl_vat` or `incl_vat` that wouldn't be accepted as a kWh limit. Like one, it may
    be in quotes if it has 16 digits or more, which a price or a `step_size` may not.
  - A price with a nonzero digit beyond 20 decimals, or beyond 100 billion either way.
  - A limit without `excl_vat`, or a `min_price` amount above the same amount of `max_price`.

## Other rules of `--cents`
- Every cost and total has two decimals, whatever the currency, and is never shown as `-0.00`.
  Quantities, prices and VAT rates keep their digits.
- The bill is worked out at four decimals first, with its VAT and limits. So a "Before" line stays
  even if it now reads the same as the total, and a limit that isn't in whole cents is rounded too.
- Each total, also on a "Before" line, goes to the nearest cent, halves away from zero. So does each
  cost, if the lines then add up to both totals, or if the total is undecided.
- Otherwise the costs take turns. Each gets its nearest cent if the rest can still make up both
  totals, and otherwise the cent on its other side. If the costs without VAT, or those with it,
  already add up, they go first. Apart from that, those closest to a whole cent go first, and ties
  go in the order printed.
- A line whose two costs are equal, as with "(no VAT)" or 0% VAT, keeps them equal. On other lines
  they may become equal, but never change places.
- Just if no such rounding adds up, "Rounding: 0.00 (0.01 with VAT)", or -0.01, follows the lines.
  That takes totals of opposite signs that both end in exactly half a cent.
- `--cents` without `--bill` is a wrong command line.
