# Notes

## Open questions
- **Should a card's last ride be assumed to go back to where the day began?** Many studies assume
  so. SPEC.md estimates each exit from the next boarding, and that ride has none, so it stays
  unknown. With several days of taps, the next morning's boarding gives the evening's exit.
- **Is a second tap on the same bus at the same stop a companion or a slip?** The taps can't say.
  Both taps are counted, in one ride of one journey.
- **What separates a transfer from an errand?** SPEC.md gives no limits or file formats. Ours are in
  README.md, and haven't been checked against a survey of real riders.

## Rules that must always hold
1. An inferred exit is later on the same run that the rider boarded.
2. An inferred exit leaves time to walk to the rider's next boarding.
3. A ride with no plausible exit stays unknown, and a ride that has one gets one.
4. Every tap is counted in exactly one journey, and no journey mixes two cards.
5. The district totals add up to all the journeys and all the taps, unknown ones included.
6. Time spent on an errand is never reported as the cost of a transfer.
7. A rider is only said to have let a connection pass if they could have caught it.
