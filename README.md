# Which Clay Is in the Bag

A pottery supplier learns that one delivery of powdered mineral was off grade, and has to decide which
bags to fetch back. `whichclay` reads the plant's log and follows that delivery, or *lot*, through the
silos, belts and mixers. It says which bags are affected, which are possibly affected and which are
clear, what went into each batch, and where every lot is now.

## Tracing a lot
In this log, [examples/first.log](examples/first.log), a silo gets 1 t of good clay and then 400 kg of
the bad lot, BC-102. Three batches are drawn from the bottom of the silo, and bagged.

```text
silo clay
mixer M1 keeps 0kg
2027-01-04T06:00:00Z fill clay with 1t of BC-101
2027-01-04T06:10:00Z fill clay with 400kg of BC-102  # off grade
2027-01-04T08:00:00Z draw 500kg from clay to M1
2027-01-04T08:10:00Z batch B1 from M1
2027-01-04T08:15:00Z bag 1-20 with 25kg of B1
2027-01-04T08:20:00Z draw 400kg from clay to M1
2027-01-04T08:30:00Z batch B2 from M1
2027-01-04T08:35:00Z bag 21-36 with 25kg of B2
2027-01-04T08:40:00Z draw 400kg from clay to M1
2027-01-04T08:50:00Z batch B3 from M1
2027-01-04T08:55:00Z bag 37-52 with 25kg of B3
```

Build the program, and give it the log, the bad lot and an allowance for mingling. The allowance says
how much earlier or later than its layer a gram may leave each silo, and you have to choose it.

    stet build -o tmp/whichclay
    tmp/whichclay examples/first.log --lot BC-102 --mingling 200kg

```text
Lot BC-102, allowing 200 kg of mingling in each silo

Verdict            Bags  Numbers
affected             16  37-52
possibly affected    16  21-36
clear                20  1-20

Batch B1: clear, unless mingling reaches 500.001 kg
  500 kg from M1 at 2027-01-04T08:10:00Z
  BC-101  500 kg  100.0%

Batch B2: possibly affected, if mingling reaches 100.001 kg
  400 kg from M1 at 2027-01-04T08:30:00Z
  BC-101  400 kg  100.0%

Batch B3: affected
  400 kg from M1 at 2027-01-04T08:50:00Z
  BC-101  100 kg  25.0%
  BC-102  300 kg  75.0%

Lot (kg)  Delivered  In equipment  Unbagged  Bagged  Waste
BC-101         1000             0         0    1000      0
BC-102          400           100         0     300      0
All lots       1400           100         0    1300      0
```

B1 and B2 take the first 900 kg of good clay. B3 takes the last 100 kg of it and 300 kg of the bad lot,
so its bags are affected. B2 ended only 100 kg short of the bad lot, which is within the allowance, so
its bags are possibly affected. B1 ended 500 kg short of it, so its bags are clear.

[examples/morning.log](examples/morning.log) is a longer log, with a belt that stops and a mixer that
keeps a residue. [Its report](examples/morning.report) comes from the same options.

With no file, or `-`, the log is read from standard input. The exit code is 0 for a report, whatever it
finds. It's 1 if a line of the log is malformed, is cut off or can't be true, or if the lot was never
delivered or is also spelled another way. It's 2 for a wrong option or a file that can't be read, and 3
if the report couldn't be written. A pipe that's closed early, as by `| head`, ends it quietly with 141.

## Writing the log
Each line declares a piece of equipment or records an event, and a word that starts with `#` begins
a comment. Declare equipment before any line that names it, and give events in order of time.
The last line has to end in a line break too, or the log is refused, since it may have been cut off.
Spaces, tabs, form feeds and stray CRs at either end of a line are ignored.

| Line | Meaning |
|-|-|
| `silo NAME` | A silo, which starts empty. Log its opening stock as fills. |
| `mixer NAME keeps WEIGHT` | A mixer, which starts clean, and keeps this residue of each batch. |
| `belt NAME takes DURATION to PLACE` | A belt, which starts stopped, and its running time from end to end. |
| `TIME fill SILO with WEIGHT of LOT` | A delivery. One lot may come in several fills. |
| `TIME draw WEIGHT from SILO to PLACE` | A weighed draw. |
| `TIME skim WEIGHT from SILO` | This weight goes from the top of the silo to waste, newest powder first. |
| `TIME start BELT`, `TIME stop BELT` | What's on a belt moves only while it runs. |
| `TIME batch NAME from MIXER` | All that's in the mixer, but for its residue, becomes a batch. |
| `TIME bag NUMBERS with WEIGHT of BATCH` | Each bag gets this weight. Add `and WEIGHT of BATCH` for a top-up. |
| `TIME scrap WEIGHT of BATCH` | Unbagged powder goes to waste. |
| `TIME rework WEIGHT of BATCH to PLACE` | Unbagged powder goes back into the plant, as one even blend. |
| `TIME empty NUMBERS to PLACE` | So does all that's in these bags, which may be from several `bag` lines. |
| `TIME clean EQUIPMENT` | All that's in a mixer or a silo, or on a belt, goes to waste. |

A PLACE is a silo, a belt, a mixer or `waste`. A TIME is like `2027-01-04T08:30:00Z` or
`2027-01-04T09:30:00+01:00`, a WEIGHT like `500g`, `25kg` or `1.5t`, a DURATION like `90s` or `2m30s`,
and NUMBERS like `1001-1040` or `1041`.

## Reading the report
- A batch's **likely ingredients** assume that layers leave a silo in the order they came, and that a
  mixer blends evenly.
- A bag is **affected** if its batch's likely ingredients include the lot. It's **possibly affected**
  if the lot could have reached it some other way: by mingling, in heaps that landed at once, in a
  mixer that wasn't cleaned, or in suspect rework. Otherwise it's **clear**. A bag that's filled from
  several batches gets the worst of their verdicts.
- Where mingling decides a batch's verdict, its line says how much would make it suspect.
- If a batch is possibly affected and needs no mingling to be so, its line says **"even with no
  mingling"**. It says **"by mixer residue"** instead if its mixer has been given nothing suspect, at
  the stated allowance, since its previous batch.
- When two or more belts drop into the same silo, or onto the same belt, at the same instant, the log
  can't say which heap came first. So all that they drop there then is as suspect as its most suspect
  part. Likely ingredients take the heaps in the order that their belts were declared.

### Rework and returned bags
In [examples/rework.log](examples/rework.log), B1 is all of the bad lot. The mixer is cleaned after
every batch, but some of B1 goes into B2, and then a bag of each goes into B3:

    2027-01-05T08:31:00Z rework 100kg of B1 to M1
    2027-01-05T09:01:00Z empty 16-17 to M1

[Its report](examples/rework.report) includes:

```text
Verdict            Bags  Numbers
affected             54  1-15, 18-56
possibly affected     0
clear                20  57-76
emptied               2  16-17

Batch B3: affected
  500 kg from M1 at 2027-01-05T09:10:00Z
  with rework of B1, B2
  BC-102   30 kg   6.0%
  BC-103  470 kg  94.0%
```

- The powder keeps its lots, and is just as suspect as its batch, whatever has been cleaned since.
  All that one `empty` line sends is one even blend, as suspect as its most suspect bag. Sending
  powder back changes the verdict of no earlier batch, and of no bag that's still full.
- An **emptied** bag leaves the three lists, since nobody need fetch it back. Its number can't be
  used again.
- **"With rework of"** names the batches of each `rework` or `empty` line whose powder the mixer was
  given since its previous batch or cleaning, in the order they were made. It doesn't name their own
  ancestors, or what could have come only by mingling or as residue.

**A plant that always reworks one batch into the next stays suspect until it breaks that chain and
cleans.** Once one batch is suspect, so is every later one, however little of the lot is left. Cleaning
alone doesn't end that, since the rework brings it back, and breaking the chain alone leaves residue.
Shares are whole grams, so the lot's last gram may be rounded into the rework every time. Such a batch
can be "affected" by 0.001 kg, however far down the chain it is.

### Skimming a silo
A skim sends the top of a silo to waste, as when a bad delivery is noticed in time:

    2027-01-04T06:10:00Z fill clay with 400kg of BC-102
    2027-01-04T06:20:00Z skim 400kg from clay

The next fill lies directly on what's left, and weights and likely ingredients go on as if the skimmed
powder had never been put in.

**Skimming off the bad lot doesn't always clear the silo.** With mingling, some of the lot may already
have sunk below the cut. So the stock under it is just as suspect as it was, and the next fill is
suspect for up to the allowance above the cut. To be rid of it, skim at least the allowance deeper
than the lot lay, or empty the silo.

## What can mislead
A verdict is only as good as the log, and as the program's picture of the plant. Each of these can
leave a bad bag clear:
- **Times are taken as exact,** and so are the belts' running times. A heap that lands a second after
  a `batch` line isn't in that batch, at any allowance.
- **A silo that's empty by the log is taken to be clean.** Nothing from before then mingles into later
  fills, whatever really clings to its walls.
- **Only a mixer carries a trace.** Belts and bagging don't, so good clay stays clear when it follows
  the bad lot along a belt or into the bagging machine.
- **Heaps that are piled on one stopped belt keep their order,** though they drop together. So does a
  fill at the instant that a belt drops into that silo, which lies on top. Only heaps from two or more
  belts count as landing at once.
- **A belt whose `start` line is missing keeps its load.** A later `stop` is refused, but without one,
  the load shows only under In equipment in the last table, and the batch that really got it is clear.
- **A slip in a name makes another lot,** such as `BC102` for `BC-102`. So does punctuation (`X,`), a
  mark that only looks like a dash (`ー`), or an accent that moves to another letter when Greek `ᾳ` is
  capitalized. The report's last table has every lot's name, so look there for one that shouldn't exist.
- **A repeated `fill` or `draw` line can look true.** It shifts the layers in its silo, so the lot may
  be traced to the wrong batch.
- **A log that's cut between two lines looks whole.** Check that it ends where it should.
- **Rework that's logged as scrap and a new fill** looks like a new lot. Use `rework` or `empty`.

These can put a bag in the wrong list, though they don't clear a bad one:
- **A transfer makes whole layers suspect.** When clay is drawn from one silo into another, each of its
  layers is suspect as a whole if any part of it is. After one draw of 20 t that lay just under the
  lot, all 20 t are possibly affected at 1 g of mingling. Logging it as several draws narrows that.
- **Rounding adds up over many small draws of rework,** and can turn affected into possibly affected.
  Say that 1 t of rework holds 500 g of the lot, and two batches each take half of it. With draws of
  50 kg, each gets 250 g. With draws of 1 kg, one gets all 500 g, and the other is possibly affected.

## What's proved, and what's only tested
In short, it's proved for every log that no gram is lost or counted twice, that a belt moves its load
only while it runs, that a mixer stays suspect until it's cleaned, and that more mingling never
shortens the suspect list. The promise that matters most, that a bag which could hold the lot is never
called clear, is proved one link at a time, but only tested from end to end. Reading the log and
printing the report are only tested, apart from the refusals below. No proof shows that the program
ends or can't crash.

The rest of this section has the details. Powder is "suspect" there if the program marks it as able to
hold the bad lot. Most of the claims are on `Plant` and `Plant.apply`, in [src/plant.stet](src/plant.stet).

**The grams are proved to add up.** For each lot, those delivered equal those in equipment, unbagged,
bagged and in waste, after every line and in the figures of the last table. Each line moves just the
weight that it gives, or that its bags or equipment held, between the places that it names. A draw
takes a silo's bottom layers in order, and a skim its top ones. A batch, and each portion of a batch, a
bag line or a layer of rework, has its lots in proportion, to within a gram. A belt starts and stops as
it's logged, and moves each heap by just the time that it runs, on along any later belts. Nothing
leaves a mixer but by a cleaning or a batch, which leaves just the residue's weight.

**Each link from delivery to bag is proved.**
1. A fill of the bad lot is suspect, and so is every gram of it in the equipment, even with no mingling.
2. A silo remembers a suspect layer, even after it's drawn or skimmed, until that silo is empty.
3. What's drawn is suspect if it lay within the allowance of such a layer. One that was skimmed off
   counts as lying at the cut for later fills, unless the skim went at least the allowance below it.
   A skim leaves the stock under it just as suspect as it was, and changes no earlier batch or bag.
4. What's suspect is still so when it lands. What two or more belts drop in one place at once is all as
   suspect as its most suspect part, and no other drop is made more suspect.
5. A mixer that's been given anything suspect makes no clear batch until it's cleaned. A batch isn't
   put down to residue if the mixer was given anything suspect since its last batch or cleaning.
6. A bag gets the worst verdict of its batches, and keeps it while it's full. If a bag line takes a
   gram of the lot, all of its bags are affected.
7. Rework is suspect just if its batch isn't clear, and an emptying just if one of its bags isn't.
   Then the silo, belt or mixer that gets it has been given something suspect.

**Every bag is proved to be listed once.** Each that's been filled is in one of the three lists, or is
listed as emptied. More mingling leaves the affected bags the same, and takes none off the list of
those possibly affected.

**It's proved when a log is refused.** Each line that's understood is replayed. It's refused if it can't
be true, as [NOTES.md](NOTES.md) lists, or is a fill that's found to be the bad lot in another spelling,
and is otherwise accepted. No report is written after a refusal, for a lot that was never delivered, or
for a log that doesn't end in a line break, so long as the file isn't changed while it's read.

**These are only tested,** mostly on generated logs, against a model that follows every gram through
every second:
- A bag that could hold the lot is never called clear. That includes whichever of the heaps that land
  at once really came first, and grams that really sink below a skim's cut.
- No more bags are suspected than need be, so long as no clay goes from silo to silo.
- Heaps from belts land in the right order, and the right total lands in each place.
- The right batches are named after "with rework of", and the right names count as another spelling.
- The log and the options are read correctly, and no line is skipped or replayed twice.
- The exit codes, the messages and the printed report are right, including the weight in "unless
  mingling reaches".

## Time and memory
These figures were measured, and aren't proved. The scripts in [test/](test/) run several logs like them.

| Log | Time | Memory |
|-|-|-|
| 100,000 batches, even through a second silo, or each reworked into the next | under 1 s | 130 MB |
| A million bags, each on its own line, with their numbers in any order | 1 to 3 s | 300 MB |
| Two million such bags, from two machines with a series of numbers each | 3 s | 600 MB |
| A month of two weigh feeders that log every second, however full the silo between them | 3 to 5 s | up to 400 MB |
| 400,000 bags emptied into a silo one by one, and drawn out in 100,000 batches | 1 s | 230 MB |
| The same with a million bags | 3 s | 560 MB |
| A recall of 80,000 bags from 2,000 batches, used in 20,000 later ones, with a 260 MB report | 3 s | 22 MB |
| A million skims, each followed by a draw | 2 s | 20 MB |

Some logs cost more:
- **Clay that's circulated.** Each draw cuts a layer and the layers never leave, so time and memory
  grow with about the square of the draws. 8,000 draws of 500 kg from a 21 t silo back into itself
  take half a second and 100 MB.
- **Thousands of suspect layers that were skimmed off at nearly the same level** slow each draw.
  40,000 skims a gram apart take 10 to 20 s.
- **Many heaps on a running belt.** If one of that month's feeders goes by a belt, it takes 7 s for a
  belt of 90 s, and 20 s for one of ten minutes.
- **A recall of many lots.** Each later batch keeps its own weight of each lot. With 100 lots, the
  recall above takes 500 MB for a 300 MB report. With 2,000, it takes 9 GB for a 1.2 GB report.
- **Small draws of a recall.** Each one goes through the recall's batches, so the recall above takes
  40 s if it's drawn 1 kg at a time.

## Working on the program
`stet prove --thorough` checks the claims, and `stet test --thorough --scripts` runs the tests.
[SPEC.md](SPEC.md) is the owner's brief, and [NOTES.md](NOTES.md) has the rules that aren't given here.

In src/, entry.stet reads a line, and plant.stet applies it to the equipment (floor.stet), the batches
and the bags (bags.stet). Then report.stet prints the answer. A .tests file is named after the module
or the subject that it tests, such as silo.tests or rework.tests. Tests run the command through
tool.tests, or replay a log through replay.tests. The files model*.tests hold the slow model and make
up its logs, and trial.tests runs the program beside it. The Python scripts in test/ run large logs
through measure.py.
