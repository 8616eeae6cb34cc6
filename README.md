# Which Clay Is in the Bag

`whichclay` replays a plant's log of silo fills, draws, skims, belts, batches, bagging and rework,
and says which bags could contain a bad delivery.

    stet build -o tmp/whichclay
    tmp/whichclay examples/morning.log --lot BC-102 --mingling 200kg

```text
Lot BC-102, allowing 200 kg of mingling in each silo

Verdict            Bags  Numbers
affected             40  1041-1080
possibly affected    20  1021-1040
clear                39  1001-1020, 1081-1099

Batch B1: clear, unless mingling reaches 595.001 kg
  500 kg from M1 at 2027-01-04T08:10:00Z
  BC-101  400.99 kg  80.2%
  FS-7     99.01 kg  19.8%
```

[The whole report](examples/morning.report) goes on with the other batches, and ends with where each
lot is now. With no file, or `-`, the log is read from standard input.

The exit code is 0 for a report, whatever it finds. It's 1 if a line of the log is malformed, is
cut off or can't be true, or the lot was never delivered or is also spelled another way, 2 for a wrong
option or a file that can't be read, and 3 if the report couldn't be written. A pipe that's closed
early, as by `| head`, ends it quietly with 141.

## Reading the report
- **Likely ingredients** assume that layers leave a silo in the order they came, and that a mixer
  blends evenly.
- **`--mingling`** is how much earlier or later than its layer a gram may leave each silo. Each
  batch's line says how much it would take to make that batch suspect.
- A bag is **affected** if its batch's likely ingredients include the lot. It's **possibly affected**
  if the lot could have reached it some other way: by mingling, in heaps that landed at once, in a
  mixer that wasn't cleaned, or in suspect rework. Otherwise it's **clear**. A bag that's filled from
  several batches gets the worst of their verdicts.
- If a batch is possibly affected and needs no mingling to be so, its line says **"even with no
  mingling"**. It says **"by mixer residue"** instead if its mixer has been given nothing suspect, at
  the stated allowance, since its previous batch.
- When two or more belts drop into the same silo, or onto the same belt, at the same instant, the log
  can't say which heap came first. So all that they drop there then is as suspect as its most suspect
  part. Likely ingredients take the heaps in the order that their belts were declared.
- When clay is drawn from one silo into another, each of its layers is suspect as a whole if any part
  of it is. So some bags may be possibly affected that the stated mingling couldn't really reach.
  After one draw of 20 t that lay just under the lot, all 20 t are possibly affected at 1 g of
  mingling. Logging a transfer as several draws narrows that.

A verdict is only as good as the log. Each of these can leave a bad bag clear:
- **Times are taken as exact,** and so are the belts' running times. A heap that lands a second after
  a `batch` line isn't in that batch, at any allowance.
- **A slip in a name makes another lot,** such as `BC102` for `BC-102`. The report's last table has
  every lot's name, so look there for one that shouldn't exist.
- **A log that's cut between two lines looks whole.** Check that it ends where it should.
- **Rework that's logged as scrap and a new fill** looks like a new lot. Use `rework` or `empty`.

## Rework and returned bags
In [examples/rework.log](examples/rework.log), B1 is all of the bad lot. The mixer is cleaned after
every batch, but some of B1 goes into B2, and then a bag of each goes into B3:

    2027-01-05T08:31:00Z rework 100kg of B1 to M1
    2027-01-05T09:01:00Z empty 16-17 to M1

[Its report](examples/rework.report) includes:

```text
Verdict            Bags  Numbers
affected             54  1-15, 18-56
possibly affected     0
clear                20  57-76
emptied               2  16-17

Batch B3: affected
  500 kg from M1 at 2027-01-05T09:10:00Z
  with rework of B1, B2
  BC-102   30 kg   6.0%
  BC-103  470 kg  94.0%
```

- The powder keeps its lots, and is just as suspect as its batch, whatever has been cleaned since.
  All that one `empty` line sends is one even blend, as suspect as its most suspect bag.
- An **emptied** bag leaves the three lists, since nobody need fetch it back. Its number can't be
  used again.
- **"With rework of"** names the batches of each `rework` or `empty` line whose powder the mixer was
  given since its previous batch or cleaning, in the order they were made. It doesn't name their own
  ancestors, or what could have come only by mingling or as residue.

**A plant that always reworks one batch into the next stays suspect until it breaks that chain and
cleans.** Once one batch is suspect, so is every later one, however little of the lot is left. Cleaning
alone doesn't end that, since the rework brings it back, and breaking the chain alone leaves residue.
Shares are whole grams, so the lot's last gram may be rounded into the rework every time. Such a batch
can be "affected" by 0.001 kg, however far down the chain it is.

## Skimming a silo
    2027-01-04T06:10:00Z fill clay with 400kg of BC-102
    2027-01-04T06:20:00Z skim 400kg from clay

A skim sends the top of a silo to waste. The next fill lies directly on what's left, and weights and
likely ingredients go on as if the skimmed powder had never been put in.

**Skimming off the bad lot doesn't always clear the silo.** With mingling, some of the lot may already
have sunk below the cut. So the stock under it is just as suspect as it was, and the next fill is
suspect for up to the allowance above the cut. To be rid of it, skim at least the allowance deeper
than the lot lay, or empty the silo.

## The log
Each line declares a piece of equipment or records an event, and a word that starts with `#` begins
a comment. Declare equipment before any line that names it, and give events in order of time.
The last line has to end in a line break too, or the log is refused, since it may have been cut off.
Spaces, tabs, form feeds and stray CRs at either end of a line are ignored.

| Line | Meaning |
|-|-|
| `silo NAME` | A silo, which starts empty. Log its opening stock as fills. |
| `mixer NAME keeps WEIGHT` | A mixer, which starts clean, and keeps this residue of each batch. |
| `belt NAME takes DURATION to PLACE` | A belt, which starts stopped, and its running time from end to end. |
| `TIME fill SILO with WEIGHT of LOT` | A delivery. One lot may come in several fills. |
| `TIME draw WEIGHT from SILO to PLACE` | A weighed draw. |
| `TIME skim WEIGHT from SILO` | This weight goes from the top of the silo to waste, newest powder first. |
| `TIME start BELT`, `TIME stop BELT` | |
| `TIME batch NAME from MIXER` | All that's in the mixer, but for its residue, becomes a batch. |
| `TIME bag NUMBERS with WEIGHT of BATCH` | Each bag gets this weight. Add `and WEIGHT of BATCH` for a top-up. |
| `TIME scrap WEIGHT of BATCH` | Unbagged powder goes to waste. |
| `TIME rework WEIGHT of BATCH to PLACE` | Unbagged powder goes back into the plant, as one even blend. |
| `TIME empty NUMBERS to PLACE` | So does all that's in these bags, which may be from several `bag` lines. |
| `TIME clean EQUIPMENT` | All that's in a mixer or a silo, or on a belt, goes to waste. |

A PLACE is a silo, a belt, a mixer or `waste`. A TIME is like `2027-01-04T08:30:00Z` or
`2027-01-04T09:30:00+01:00`, a WEIGHT like `500g`, `25kg` or `1.5t`, a DURATION like `90s` or `2m30s`,
and NUMBERS like `1001-1040` or `1041`.

## What's proved, and what's tested
The proofs cover what happens between reading the log and printing the report. They start once a line
has been understood as a declaration or an event, and stop at the report's figures and lists. Reading
and printing are only tested, except where this section says so. The proofs hold for every log,
but they don't show that the program ends or can't crash. Most are claims on `Plant` and
`Plant.apply`, in [src/plant.stet](src/plant.stet).

Proved about the grams:
- For each lot, the grams delivered equal those in equipment, unbagged, bagged and in waste. That
  holds after every line, and for the figures of the last table, each in its own column, however
  often the powder is reworked.
- A fill, a draw, a bag line, a scrap line and a rework line move just the weight that they give,
  between the places that they name. An `empty` line empties just its bags, and moves just what they
  weighed. A cleaning sends just what was in that equipment to waste.
- A skim moves just the weight that it gives, from the top layers of just that silo, to waste.
- A draw gives a silo's bottom layers, in order. A batch has the mixer's lots in proportion, to
  within a gram. So does each portion that's taken from a batch, from a bag line's remaining bags or
  from a layer of rework.
- A logged start or stop starts or stops that belt. What's on a stopped belt stays just where it is,
  until that belt is started or cleaned. A running belt moves each heap by just the time that has
  passed, on along any later belts, and into the place at the end.
- Nothing leaves a mixer but by a batch or a cleaning, and a batch leaves just the residue's weight.

Proved about the verdicts, where powder is "suspect" if the program marks it as able to hold the bad
lot, and "the allowance" is the weight given to `--mingling`:
- Even with no mingling, every gram of the bad lot in the equipment is suspect. If a bag line takes a
  gram of it, all of that line's bags are affected.
- With mingling, each of these links from delivery to bag is proved. That they add up to "a bag that
  could hold the lot is never called clear" is only tested.
  1. A fill of the bad lot is suspect.
  2. A silo remembers a suspect layer, even after it's drawn or skimmed, until that silo is empty.
  3. What's drawn is suspect if it lay within the allowance of such a layer. A layer that was skimmed
     off still counts, unless the skim went at least the allowance below it. For later fills, it
     counts as lying at the cut.
  4. What's suspect is still so when it lands, directly or by belts. What two or more belts drop in one
     place at once is all as suspect as its most suspect part, and no other drop is made more suspect.
  5. A mixer that's been given anything suspect stays suspect until it's cleaned, and a batch that's
     made from it meanwhile isn't clear.
  6. A bag gets the worst verdict of all its batches, and no later line changes it while it's full.
  7. Rework is suspect just if its batch isn't clear, and an emptying just if one of its bags isn't.
     Then the silo, belt or mixer that gets it has been given something suspect.
- A skim leaves each gram under it just as suspect as it was, and changes no earlier batch or bag. With
  no mingling, what's skimmed makes no later fill suspect.
- More mingling leaves the list of affected bags the same, and takes no bag off the list of those
  possibly affected. Each bag that's been filled is in exactly one of the three lists, or is listed
  as emptied instead.
- A batch isn't put down to residue if its mixer has been given anything suspect since its last batch
  or cleaning.

Proved about refusals:
- A declaration or an event is refused if it can't be true, as NOTES.md lists, or if it's a fill that's
  found to be the bad lot in another spelling. It's otherwise accepted.
- Each line that's been understood as a declaration or an event is replayed. That no line is skipped,
  taken for a comment or replayed twice is only tested.
- No report is written after a line is refused, or for a lot that was never delivered.
- No report is written for a log that doesn't end in a line break, so long as the file isn't changed
  while it's read.

Only tested, mostly on generated logs, against a model that follows every gram through every second:
- That a bag which could hold the lot is never called clear. No one claim follows a mingled or reworked
  gram through all seven links.
- That it stays so whichever of the heaps that land at once really came first.
- That a bad gram which really sinks below a skim's cut comes out suspect. That test mingles the grams
  at random.
- That no more bags are suspected than need be, so long as no clay goes from silo to silo.
- The order in which heaps from belts land, and the total that lands in each place between two lines.
- Which batches are named after "with rework of", and their order.
- Which names count as another spelling of the bad lot's.
- Reading the log and the options, the line number and wording of a refusal, the bag that it names,
  and the exit codes.
- The printed report, including the weight in "unless mingling reaches".

## Time and memory
These were measured, and aren't proved. The scripts in [test/](test/) run several logs like them.

| Log | Time | Memory |
|-|-|-|
| 100,000 batches, even through a second silo, or each reworked into the next | under 1 s | 130 MB |
| A million bags, each on its own line, with their numbers in any order | 1 to 3 s | 300 MB |
| Two million such bags, from two machines with a series of numbers each | 3 s | 600 MB |
| A month of two weigh feeders that log every second, however full the silo between them | 3 to 5 s | up to 400 MB |
| 400,000 bags emptied into a silo one by one, and drawn out in 100,000 batches | 1 s | 230 MB |
| The same with a million bags | 3 s | 560 MB |
| A recall of 80,000 bags from 2,000 batches, used in 20,000 later ones, with a 260 MB report | 3 s | 22 MB |
| A million skims, each followed by a draw | 2 s | 20 MB |

Some logs cost more:
- **Clay that's circulated.** Each draw cuts a layer and the layers never leave, so time and memory
  grow with about the square of the draws. 8,000 draws of 500 kg from a 21 t silo back into itself
  take half a second and 100 MB.
- **Thousands of suspect layers that were skimmed off at nearly the same level** slow each draw.
  40,000 skims a gram apart take 10 to 20 s.
- **Many heaps on a running belt.** If one of that month's feeders goes by a belt, it takes 7 s for a
  belt of 90 s, and 20 s for one of ten minutes.
- **A recall of many lots.** Each later batch keeps its own weight of each lot. With 100 lots, the
  recall above takes 500 MB for a 300 MB report. With 2,000, it takes 9 GB for a 1.2 GB report.
- **Small draws of a recall.** Each one goes through the recall's batches, so the recall above takes
  40 s if it's drawn 1 kg at a time.
