# Notes

## Open questions
SPEC.md is a short brief. These are the larger choices that were made where it's silent.
- **Where does fruit go if no open order wants it?** To bulk bins, which take any mix and need no packers. Nothing is packed for stock, and rejects aren't kept apart from surplus fruit. A line has to have a bin.
- **Do orders or speed come first?** Orders do. An ordered kind gets a table if one can be found, even if that slows the belt, and none of it spills to the bins while it has one.
- **What if there are more ordered kinds than tables or packers?** Orders are served as they're listed. The fruit of those that wait goes to the bins, and isn't run again.
- **Should there be a margin for a sample that's off?** None is added. A table may be planned at exactly its rate, so a manager who wants a margin gives lower rates.

## Rules that must always hold
1. No table or bin is sent fruit faster than it can take it, and the belt never runs above its top rate.
2. Every kind of fruit has somewhere to go, even one that wasn't in the sample.
3. A table packs one size and grade at a time, and only one that it's able to. Nobody works at two tables at once, and no table has more packers than places.
4. Each sampled fruit falls in exactly one size band.
5. An order counts only whole trays, and never gets more than it asked for.
6. Different growers' fruit is never mixed in a tray.
