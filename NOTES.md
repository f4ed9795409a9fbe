# Notes
README.md defines a kind, a group, a stage and a change.

## Rules that must always hold
1. No table or bin is sent fruit faster than it can take it, and the belt never runs above its top rate. With a margin, that holds so long as each group's true share is at most its high share. Every printed flow is the exact one rounded up, and Flow is never above Peak, nor either of them above Rate.
2. Every kind of fruit has somewhere to go, even one that wasn't in the sample.
3. A table packs one kind at a time, and only one that it's able to. Nobody works at two tables at once, and no table has more packers than places.
4. Each sampled fruit falls in exactly one size band.
5. No fruit is counted in two trays. A crop's stages add up to its fruit, and an order counts only whole trays, made from its own part tray and the stages in which a table packs for it. It never gets more than it asked for.
6. Different growers' fruit is never mixed in a tray, so a part tray is only topped up if the very next crop is the same grower's.
7. A margin never changes the trays packed, and At risk is between 0 and Packed.
8. No row of a file is lost inside another row's cell.

## Other rules that a user would notice

### Orders and trays
- Orders come before speed. An ordered kind gets a table if one can be found, even if that slows the belt, and none of it spills to the bins while it has one.
- A kind's fruit goes to one order at a time. If there are more ordered kinds than tables or packers, orders are served as they're listed.
- Nothing is packed for stock, and rejects aren't kept apart from surplus fruit. Fruit that goes to the bins isn't run again, even if an order was waiting for it.
- When a stage starts, an order gets no table if its part tray and the rest of the crop can't give it another whole tray, even if the grower's next load could finish one.
- Tables only switch between stages, so an order keeps its table after its last whole tray from a crop, even if another is waiting.
- A part tray doesn't move an order up the list.
- Part trays of one kind and one crop are taken to be combined across tables. What's left is reported as loose fruit, whether it's then topped up or written off.
- An order that can't be filled isn't an error.

### Layouts
- Without `--margin`, a table may be planned at exactly its rate. With it, whether a change is worthwhile also goes by the high shares.
- A kind that isn't in the sample is expected to have no fruit, so it gets no table.
- Closing a table or making a packer spare may be done to save a change. A table whose switch is left out keeps its kind, or closes if that's finished, and a packer whose move is left out stays put, or is spare.
- Changing everything has to gain about 5% of the belt rate, and each change its share of that. Packers who wouldn't speed it up by that share may be left spare, even in the day's first stage.
- The same files always give the same plan.

### What's printed
- An outlet that gets no fruit shows a flow of 0, and one that gets any shows at least 1.
- A stage's or a crop's time is the exact one, rounded once: to the nearest minute, or up to whole seconds if it's under a minute. So the stages' printed times may not add up to the crop's.
- If the belt's top rate ties with an outlet, the belt is named. Of outlets that tie, only one group is named: the bins, or else the kind whose table is listed first.

### What's accepted
- A margin's decimal places go by its value, so 1.500 is taken as 1.5. If `--margin` is given twice, the last one counts.
- A CSV file's columns may be in any order or case. Blank lines and empty rows are skipped, but count in the line that a message names. A file's mistakes in quoting are reported before its others.
- Each load has to weigh at least one fruit.
- So that the arithmetic is exact, weights have at most three decimal places. Rates, a fruit's grams and the fruit in a tray go up to a million, and a crop's kilograms and an order's trays up to a billion.
