# Reviews

## 2027-01-07, at 3af9fb0
One bug. No panic, and no wrong count of trays.

### What I tried
- 2,000 random small days of up to eight loads, with and without a margin, against a model that runs a fruit at a time. Weights were on band edges, and rates at their limits. Trays, loose fruit, Short and At risk all agreed.
- Belt rates on 2,800 lines built from a known layout, and on 2,700 random lines against the exact best.
- About 70 odd files and arguments: quotes, line endings, control characters, odd numbers, doubled and cut files, a day inside another, links, pipes and a full disk.
- Large days, with a margin. On 40 tables, 1,000 orders took 11 to 16 s, and 5,000 took 97 s (2,442 stages). A sample of a million fruit, for 50 loads on 10 tables, took 4 s.

### Bug: a five-table line is planned at a third of the belt rate that it can safely run
**Input.** Take example/line.json, with these tables:

    {"name": "T1", "rate": 180, "places": 3, "sizes": ["36", "33", "30"]},
    {"name": "T2", "rate": 60, "places": 1, "sizes": ["42", "33", "30"]},
    {"name": "T3", "rate": 180, "places": 3, "sizes": ["36", "30", "25"]},
    {"name": "T4", "rate": 60, "places": 1, "sizes": ["42", "36"]},
    {"name": "T5", "rate": 60, "places": 1, "sizes": ["33", "25"]}

Write the other files beside it, and run with no margin:

    (echo packer,rate; printf 'P%s,60\n' 0 1 2 3 4 5 6 7 8) > packers.csv
    (echo order,size,grade,trays; printf 'A,%s,1,5000\n' 42 36 33 30 25) > orders.csv
    (echo grower,kilograms; echo G,10000) > crops.csv
    (echo grower,grams,grade; printf 'G,%s,1\n' 80 95 105 120 120 120 140 140 140) > samples.csv

**The right answer** is a belt rate of 540, or near it, and 2 h 37 min. Sizes 30 and 25 are each a third of the fruit, and go on the two large tables: T1 packs 30, T2 42, T3 25, T4 36 and T5 33. The program prints that plan itself, with the same trays, if each table lists only that size. SPEC.md asks for a fast belt rate. README.md allowed for missing the best layout, but its figure for small lines was "within 1%".

**What it did.** It planned a belt rate of 180, and 7 h 52 min. It put size 30 on the small T2 and the rare size 36 on the large T1, left four of the nine packers spare, and named T2's table rate as the bottleneck. Nothing tells the manager that the line could do better.

**How often.** With as many ordered kinds as tables, each table able to pack four of eight sizes, 10 of 600 random lines of five or seven tables were over 10% below the best, and the worst ran at half of it. Of lines built from a known layout, with two or three sizes to a table, 23 of 200 were over 10% below it with seven tables and kinds, and 88 of 200 with twelve. The worst got 131 where 675 is safe. It was rare where each table takes a run of neighbouring sizes (1 of 1,800), and I didn't see it where every table can pack everything.

### For the owner to decide
The program follows its rules in each of these, but each could hurt a user.
1. **An order with At risk 0 can lose most of its trays to a crop that's inside the margin.** Take example/'s line with one table that packs anything, 10,000 kg, and the orders `Rare,25,1,3` and then `Main,33,1,1000`. The sample has 1 fruit of 140 g, 100 of 105 g and 99 of 95 g, all grade 1. With `--margin 2`, Main has 1,000 packed and 0 at risk. If the crop is really 1, 500 and 499 in 1,000, every share is between Low and High, yet Rare holds the table for longer and Main gets 378. At risk is as its ticket defines it, but that ticket wanted to show "which orders are safe to promise".
2. **Ditto marks drop a row with no warning.** If two neighbouring rows have just `"` in a notes column, CSV takes the second row as part of the first one's note. That lost a 4,000 kg load from crops.csv, and an order from orders.csv, and it exited with 0. Should a cell that spans lines be refused?
3. **Small loads never start a tray.** One grower's five loads of 20 fruit of a kind, listed together, pack nothing at 33 to a tray. As one load they'd make 3 trays.
4. **A part tray is written off when the grower changes,** which is NOTES.md's open question. Two loads of 50 give 3 trays together, and 2 with another grower between them, even one who has none of that kind.
