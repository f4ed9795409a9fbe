# laneplan

laneplan plans a day on a kiwifruit grading line, for the packhouse manager. The line's belt carries each fruit to an *outlet*, which is a packing table or a bulk bin. From a sample of each grower's crop and the day's export orders, laneplan decides what each table packs and who works there. It finds a fast belt rate that floods no outlet, and says what holds that rate back.

This page uses a few words in a set way:
- A *kind* is one size and grade of fruit. A table packs one kind at a time, and the bins take all that no table is packing.
- A *layout* says which kind each table packs, and who works there.
- A *stage* is a part of a crop that runs with one layout and belt rate. A new one starts each time an order fills.
- A *group* is the tables that are packing one kind, or all of the bins.

## Planning a day
A day is a folder of five files. Build the program, and run it on the day in example/:

    stet build
    tmp/main example

To plan your own day, copy that folder and edit its files. Every rate is in whole fruit a minute.

| File | What it holds | For example |
|-|-|-|
| line.json | The top `belt_rate`, the `grades`, and the `sizes`, `tables` and `bins` described below | [example/line.json](example/line.json) |
| packers.csv | `packer,rate`, for each person who is in today | `Aroha,70` |
| orders.csv | `order,size,grade,trays`, most urgent first. An order for several kinds has a row for each | `Japan-114,33,1,1500` |
| crops.csv | `grower,kilograms`, for each load, in the order that they're run | `Te Puke Ridge,12000` |
| samples.csv | `grower,grams,grade`, for each sampled fruit | `Te Puke Ridge,103.7,1` |

- A size runs from its `from_grams` up to, but not including, the next size's. One has to start from 0. `per_tray` is the fruit in a tray, and is left out for a size that's never packed.
- A table has a top `rate`, and `places` for packers. It packs as fast as its packers add up to, within that rate. If it lists `sizes` or `grades`, it can pack only those.
- A bin has a `rate`. It takes any mix of fruit, and needs no packer. A line has to have at least one.
- Each CSV file starts with its headings. Spaces and tabs around a cell or a heading are ignored, and so are non-breaking spaces (U+00A0). In a quoted cell, they have to be inside the quotes. Apart from those, names have to match exactly.
- Other columns in a CSV file, such as notes, are ignored. **No cell may span lines,** even a heading or a note, since it could hide the rows below it. So a ditto mark (`"`) is refused, with the file and the line where its row starts. A cell may still be quoted within one line, as in `"wet, 4"" labels"`.

The files have to be UTF-8. The program only reads that folder, and follows no link out of it. It exits with 1 for a mistake in a file, 2 for a wrong argument or a file that can't be read, 3 if the plan couldn't be written, and 141 if a pipe closed early. A day of 20 crops and 100 orders, on 40 tables with 60 packers, takes about 5 seconds.

## Reading the plan
Each crop starts with its belt rates and its bottleneck. This is the example's first:

    == Crop 1: Te Puke Ridge ==
    12,000 kg, about 113,675 fruit, in 2 h 31 min
    Belt rate: 742 to 800
    Bottleneck at 742: the packers for size 36 grade 1 at T3

The crop's mix of fruit comes next, and then the layout for each stage:

    Stage 2: 22 min, until the crop ends
    Belt rate 800, held by the table rate for size 25 grade 1 at T7
    Outlet  Size   Grade  Order         Flow  Rate  Packers               Switch
    T1      33     1      Japan-114      111   115  Isla, Jun
    T2      36     2      Australia-52    10    55  Ben
    T3      36     1      Spain-27       140   160  Chloe, Deepak*, Hemi
    T4      33     1      Japan-114       58    60  Fetu
    T5      idle
    T6      33     1      Japan-114       92    95  Eru, Grace            from size 30 grade 1
    T7      25     1      Korea-8         70    70  Aroha*
    Bin 1   other  other                 160   300
    Bin 2   other  other                 160   300

Flow is the fruit a minute that an outlet gets, rounded up, and Rate is what it can take. A * marks a packer who moves. After its stages come the trays that the crop packs, and the plan ends with how each order stands:

    == Orders at the end of the day ==
    Order         Size  Grade  Ordered  Packed  Short
    Japan-114     33    1        1,500   1,500      0
    Japan-114     30    1          400     400      0
    Spain-27      36    1        1,400     757    643
    Korea-8       25    1          900     840     60
    Australia-52  36    2          100     100      0

A crop's bottleneck is that of its slowest stage, or the earliest in a tie. A stage that lasts under a tenth as long as the crop's longest, by exact times, is passed over, though it still counts in the crop's range of belt rates.

A *change* is a table that switches or opens, or a packer with a *. Leaving out any one, two or three of a stage's changes would slow the belt or break a rule, and a stage never makes several where a single one would be as fast.

## Several loads from one grower
Give the grower a row in crops.csv for each load, together or apart. Each row is a crop of its own, is run in the order listed, and uses the grower's whole sample.

When a crop ends, each order row's **Loose fruit** stays in its part tray. If the next crop is the same grower's, the row starts with those fruit, and they count in whether it can get another tray and when it's full. The tray counts under the crop that finishes it. So at 33 to a tray, two loads of 50 give 1 tray with 17 loose, and then 2 trays with 1 loose.

- **A part tray is written off when the grower changes,** since two growers' fruit never shares a tray. It isn't kept for a later load, so list a grower's loads together where you can.
- A part tray waits for one crop only. If that crop doesn't finish it, it's written off too.
- Part of a fruit isn't carried, and nothing passes from one order row to another.
- Carried fruit doesn't go over the belt again, so it isn't in the next crop's number of fruit or its mix.

## A margin for a sample that's off
A crop is seldom just like its sample, so a table that's planned at its rate may flood. To leave room for that, put `--margin Z` before or after the folder:

    tmp/main example --margin 2

Z is a number of standard errors, above 0 and at most 5, with at most two decimal places. Each kind then has a low and a high share, shown as **Low** and **High** in the crop's mix. If a share s of n sampled fruit is of that kind, they're the nearest multiples p of 0.1% below and above s for which n × (p − s)² ≥ Z² × p × (1 − p). They stop at 0% and 100%. With Z = 2, 20 of 100 fruit give 13.2% and 29.1%. A rare kind gets more room for its size than a common one, and a larger sample needs less.

- The layout and belt rate are chosen so that each kind's tables can take its high share. The bins have one high share between them, from all of the sampled fruit that go to them, even if none do.
- **Peak** is an outlet's flow at that high share, rounded up. Flow and the trays still go by the sampled shares, so a margin changes how long a crop takes, and not what's packed.
- **At risk** is how many of an order's packed trays it wouldn't get if every kind were at its low share all day. That day has its own part trays, which are topped up by the same rules.

## What's proved, and what's only tested
Flows and trays are estimates, so all of this takes each crop to be like its sample throughout, except where it speaks of a margin. The proofs start from the line, samples and orders as they were read, and end at the plan before it's printed. They don't say that a plan is always made.

`stet prove` checks the proofs, and `stet test --scripts` runs the tests.

**These are proved** of the belt and outlets in every stage:
- No table or bin is planned above its rate, and the belt is never above its top rate. A table's rate is the lower of its top rate and its packers' total.
- The belt rate is the fastest safe whole one for the layout that was chosen. One more would be too much for the belt, bins or tables that are named as the bottleneck. Another layout may be faster.
- Every kind of fruit, sampled or not, has somewhere to go. The bins are planned for all that no table is packing, and the flows add up to at least the belt rate.
- A group gets its sampled share of the belt, and its outlets split that in proportion to their rates. An outlet's Flow is exactly its part, rounded up.
- A table packs one kind at a time, and only one that it can. It has no more packers than places, nobody is at two tables, and only the listed tables and packers are used.

**These are proved** of the fruit and orders:
- Each sampled fruit falls in exactly one size band, and is counted once, under that size and its own grade.
- A crop's number of fruit is its weight over the sample's mean weight, rounded down, and its stages add up to that number.
- Every order that's being served has a table packing its kind, and every table in use packs for exactly one order.
- When a stage starts, an order that could get another tray from this crop waits for only two reasons: an order above it is taking its kind, or no table and packer were found for it alongside the orders above it. Finding them is only tested.
- An order counts just the whole trays that are made from its part tray and the fruit that comes while it's being served. Its kind and its fruit to a tray stay the same all day.
- An order never gets more than it asked for, and is short by exactly the rest.
- An order starts a crop with its own loose fruit from the crop before, if that crop was the same grower's and finished a tray for it. Otherwise it starts with none.
- No fruit is counted in two trays, and no tray needs another grower's fruit: after every crop, a grower's trays of each kind hold no more than that grower has supplied so far.

**These are proved** of a plan with a margin:
- The low and high shares are exactly those defined above, and the sampled share lies between them.
- No outlet floods so long as its group's true share is at most its high share. The belt rate and the bottleneck go by the high shares.
- Peak is the outlet's exact flow at its group's high share, rounded up. Flow is never above Peak, nor Peak above Rate.
- Each order gets the same trays from each crop as it does without a margin.
- At risk is between 0 and Packed. It's Packed less the order's trays on the day of low shares, or 0 if that day gives more. Working out that day's trays is only tested.

**One thing is checked on every run:** the library that first matches kinds to tables has to give each kind a different one. The proof that a served order has a table rests on that. If it didn't, or an index or a number were out of range, the program would stop with no plan.

**These are only tested:**
- The files are read correctly, and each crop gets its own grower's sample.
- Each ordered kind is found a table and a packer whenever that can be done, and no table is given to an order that can't get a tray.
- The printed text is right. That includes the times, the switches and moves, which stage names a crop's bottleneck, and whether a bottleneck is put down to packers or to a table's rate. test/large.py works out the plan's figures again from the files, for a large line and a cramped one, with and without a margin, and with one load or many from each grower.
- Leaving out up to three of a stage's changes, or all of them, would slow the belt, and no single change would do in place of several. Taking back the changes that aren't needed never slows it.
- The layout is fast, and moves few people. On the tests' lines, it's within 1% of the best with four tables, and uses at least 97% of the packers' speed with 30.

The hardest lines have about as many ordered kinds as tables, and tables that can each pack only a few. `PROGRAM=tmp/main test/narrow.py 500` draws 3,000 of them, with 5 to 12 tables that each pack two to four sizes. None is more than 5% below its best rate:

| Lines | Number | Mean share of the best rate | Worst |
|-|-:|-:|-:|
| Built around a layout that uses all of the packers' speed | 2,000 | 99.9% | 95.8% |
| Random, with packers of one speed, against an exhaustive search. Half have a margin | 1,000 | 100.0% | 98.1% |

## Known limits
**The plan trusts its files.**
- A mistyped sample weight gets no warning. If the first 103.7 in example/samples.csv is typed as 1037, the crop loses a tenth of its fruit, and Japan-114 ends 27 trays short. The only sign is one oversize fruit in the mix.
- Names that only look alike are different names. A non-breaking space inside a name, or another Unicode space such as U+202F or U+200B around it, makes a new one, so a packer who is listed both ways is taken for two people.

**A margin isn't a guarantee.**
- A crop can still fall outside it, and then an outlet may flood, or an order lose more than its trays at risk. That's likelier with a small Z, with many kinds, or if the sample wasn't picked at random from the whole crop.
- At risk isn't the worst case. An order that waits for a table can lose more, even with every share between Low and High.

**A plan may move more people than it's worth.**
- People may be moved for a stage of seconds. Switches and changes of grower take no time in the plan, and whether a change is worthwhile doesn't depend on how long its stage is. If example/ orders 473 trays of size 30 in place of 400, two tables are switched for the first crop's last 11 seconds.
- The very fewest changes aren't promised. A quite different layout may be as fast with fewer.

**The belt rate may not be the best there is.** The search stops after a fixed number of tries, and may give up about 5% of the rate to move fewer people. The figures above are measured, and it's known to do worse on two sorts of line:
- With more than twelve tables that can each pack only a few sizes, it can be far below the best. Of 200 built lines of 20 tables (`PROGRAM=tmp/main test/narrow.py 50 20`), 12 were over 10% below it. With 40 tables 120 were, and the worst got 4% of its best rate.
- Dozens of packers who have no place waste its tries. In a trial of 1,800 lines of up to twelve tables, with up to 40 slow packers to spare, 4 were over 10% below the best, and the worst by 17%. With up to ten to spare, none of 3,600 was.
