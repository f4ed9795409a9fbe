# Reviews

## 2027-01-07, at 3af9fb0
One bug. No panic, and no wrong count of trays.

### What I tried
- 2,000 random small days of up to eight loads, with and without a margin, against a model that runs a fruit at a time. Weights were on band edges, and rates at their limits. Trays, loose fruit, Short and At risk all agreed.
- Belt rates on 2,800 lines built from a known layout, and on 2,700 random lines against the exact best.
- About 70 odd files and arguments: quotes, line endings, control characters, odd numbers, doubled and cut files, a day inside another, links, pipes and a full disk.
- Large days, with a margin. On 40 tables, 1,000 orders took 11 to 16 s, and 5,000 took 97 s (2,442 stages). A sample of a million fruit, for 50 loads on 10 tables, took 4 s.

### Bug: a five-table line is planned at a third of the belt rate that it can safely run
**Input.** Take example/line.json, with these tables:

    {"name": "T1", "rate": 180, "places": 3, "sizes": ["36", "33", "30"]},
    {"name": "T2", "rate": 60, "places": 1, "sizes": ["42", "33", "30"]},
    {"name": "T3", "rate": 180, "places": 3, "sizes": ["36", "30", "25"]},
    {"name": "T4", "rate": 60, "places": 1, "sizes": ["42", "36"]},
    {"name": "T5", "rate": 60, "places": 1, "sizes": ["33", "25"]}

Write the other files beside it, and run with no margin:

    (echo packer,rate; printf 'P%s,60\n' 0 1 2 3 4 5 6 7 8) > packers.csv
    (echo order,size,grade,trays; printf 'A,%s,1,5000\n' 42 36 33 30 25) > orders.csv
    (echo grower,kilograms; echo G,10000) > crops.csv
    (echo grower,grams,grade; printf 'G,%s,1\n' 80 95 105 120 120 120 140 140 140) > samples.csv

**The right answer** is a belt rate of 540, or near it, and 2 h 37 min. Sizes 30 and 25 are each a third of the fruit, and go on the two large tables: T1 packs 30, T2 42, T3 25, T4 36 and T5 33. The program prints that plan itself, with the same trays, if each table lists only that size. SPEC.md asks for a fast belt rate. README.md allowed for missing the best layout, but its figure for small lines was "within 1%".

**What it did.** It planned a belt rate of 180, and 7 h 52 min. It put size 30 on the small T2 and the rare size 36 on the large T1, left four of the nine packers spare, and named T2's table rate as the bottleneck. Nothing tells the manager that the line could do better.

**How often.** With as many ordered kinds as tables, each table able to pack four of eight sizes, 10 of 600 random lines of five or seven tables were over 10% below the best, and the worst ran at half of it. Of lines built from a known layout, with two or three sizes to a table, 23 of 200 were over 10% below it with seven tables and kinds, and 88 of 200 with twelve. The worst got 131 where 675 is safe. It was rare where each table takes a run of neighbouring sizes (1 of 1,800), and I didn't see it where every table can pack everything.

### For the owner to decide
The program follows its rules in each of these, but each could hurt a user.
1. **An order with At risk 0 can lose most of its trays to a crop that's inside the margin.** Take example/'s line with one table that packs anything, 10,000 kg, and the orders `Rare,25,1,3` and then `Main,33,1,1000`. The sample has 1 fruit of 140 g, 100 of 105 g and 99 of 95 g, all grade 1. With `--margin 2`, Main has 1,000 packed and 0 at risk. If the crop is really 1, 500 and 499 in 1,000, every share is between Low and High, yet Rare holds the table for longer and Main gets 378. At risk is as its ticket defines it, but that ticket wanted to show "which orders are safe to promise".
2. **Ditto marks drop a row with no warning.** If two neighbouring rows have just `"` in a notes column, CSV takes the second row as part of the first one's note. That lost a 4,000 kg load from crops.csv, and an order from orders.csv, and it exited with 0. Should a cell that spans lines be refused?
3. **Small loads never start a tray.** One grower's five loads of 20 fruit of a kind, listed together, pack nothing at 33 to a tray. As one load they'd make 3 trays.
4. **A part tray is written off when the grower changes,** which is NOTES.md's open question. Two loads of 50 give 3 trays together, and 2 with another grower between them, even one who has none of that kind.

## 2027-01-07, at fe15c5f
One new bug, a smaller one than the last review's, which is still open. No panic. That review looked mostly at trays and belt rates, so this one looked at what changes from one stage to the next.

### What I tried
- Switches, moves and belt rates in 2,284 stages on five tables, against an exhaustive search, and in 1,127 stages on 16 and 40 tables, with and without a margin, against a search of my own. The tables could pack everything, or a run of neighbouring sizes. No belt rate was over 5% below the best that I found.
- 13,000 days of two crops on 5 to 12 tables, looking for a second layout that's as fast and changes less.
- Six loads from one grower with the same orders open, on 800 lines. The layout stayed as it was on 791. On 100 other days, 30 tonnes as six loads packed at most 2 trays fewer than as one.
- Up to 24 kinds with tied shares, on up to 96 tables. All got the known best rate.
- About 60 odd files and arguments, mostly what a spreadsheet saves: separators in numbers, exponents, doubled headings and JSON keys, byte order marks, files with no rows, and the largest crop of the lightest fruit.
- Large days, with a margin. 200 tables took 14 s, 300 packers on 20 tables 38 s, and 300 loads 10 s. 1,000 orders of 96 kinds, many of them waiting for one of 60 tables, took 41 s.

### Bug: tables are switched and packers moved for no gain
**Input.** Take example/line.json, with a `belt_rate` of 440 and these tables:

    {"name": "T0", "rate": 60, "places": 1},
    {"name": "T1", "rate": 120, "places": 2},
    {"name": "T2", "rate": 60, "places": 2},
    {"name": "T3", "rate": 180, "places": 3},
    {"name": "T4", "rate": 120, "places": 1},
    {"name": "T5", "rate": 120, "places": 2}

Write the other files beside it, and run with no margin:

    packers() { echo packer,rate; n=0; for rate; do echo P$n,$rate; n=$((n + 1)); done; }
    sample() { g=$1; for w in 80 95 105 120 140; do shift; yes $g,$w,1 | head -$1; done; }
    packers 80 70 60 80 80 40 70 70 50 > packers.csv
    (echo grower,grams,grade; sample A 3 3 5 4 5; sample B 4 3 3 5 5) > samples.csv
    (echo order,size,grade,trays; printf 'O,%s,1,9000\n' 42 36 33 30 25) > orders.csv
    printf 'grower,kilograms\nA,10000\nB,10000\n' > crops.csv

Crop 1 runs at the top rate of 440, with size 33 on T0 and T2, size 36 on T4, and P2 spare.

**The right answer** for crop 2 is to send P2 to T3, and switch nothing. Sizes 33 and 36 then each get 66 fruit a minute, on tables that can take 110 and 80, and the belt stays at 440. NOTES.md says that "a table is switched or a packer moved only if that's needed, or speeds up the belt".

**What it did.** It sent P2 to T3, and also switched T0 and T2 from size 33 to 36, and T4 from 36 to 33. The belt rate is still 440, so half of the line's tables are switched for nothing.

**A second input,** where the needless change is a move. Keep those orders and crops, and take a `belt_rate` of 850. Tables T0 to T11 have the rates 120 60 120 60 120 180 120 180 120 60 120 60, and the places 2 1 2 1 1 2 2 2 1 1 2 3.

    packers 50 60 50 40 30 30 30 40 70 40 50 80 70 80 60 60 70 70 > packers.csv
    (echo grower,grams,grade; sample A 6 4 3 2 5; sample B 5 4 3 3 5) > samples.csv

For crop 2 it closes T9, opens T3, and moves P8 from the one to the other, to go on packing size 33. The two tables are the same in all but name, so P8 should stay. README.md lists as tested that leaving out any one move would slow the belt.

**How often.** I counted tables that switch or open, and packers with a *. On 1,000 random two-crop days each, fewer changes gave as fast a belt on 150 with example/'s tables and packers, on 345 with eight tables, and on 597 with twelve. Those days had a top rate of 70% to 95% of the packers' total, and mostly had one or two changes too many, but one made 10 where 2 would do. In the longer days above, it was 8 of 2,284 stages on five tables, and 99 of 664 on 40, where one made 26 and 6 would do.

### For the owner to decide
The program follows its rules in each of these, but each could hurt a user.
1. **People are moved for a stage that lasts seconds.** NOTES.md has switches take no time, and whether one is worthwhile doesn't depend on how long the stage is. In example/, order 473 trays of size 30 in place of 400: two tables are switched for the first crop's last 11 s. On 49 of 100 random days with 16 tables and 40 orders, some stage of under a minute had five or more changes. One had 24, for 7 s.
2. **A stage of a few seconds can name the whole crop's bottleneck.** In example/, order 1,119 trays of size 33 in place of 1,500. Crop 1 is then headed "Bottleneck at 600: the bins", which is true of its last 6 s. For 2 h 9 min of its 2 h 31 min it's held by the packers at T3, with the bins a third full. Those 6 s also close every table, so crop 2 is laid out afresh, and four of its five packers go to a different table from the one that they just left.
3. **One mistyped weight changes the whole crop, with no warning.** In example/samples.csv, write 1037 for the first 103.7. Crop 1 loses a tenth of its fruit, and Japan-114 goes from full to 27 trays short. The only sign is one oversize fruit in the mix. Should a weight that's far from the rest be pointed out?
