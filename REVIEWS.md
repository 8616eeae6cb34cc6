# Reviews

## 2027-01-09, of commit 58668c8
No wrong verdict or weight turned up, and no panic. There's one slow case that a real plant could
meet, and one harmless departure from NOTES.md.

### What was tried
- 50,000 random logs, against a separate model that follows each gram through silos, belts, mixers,
  skims, rework and emptied bags. Nothing that could hold the lot was called clear, and the totals
  agreed. With no belts and no transfers, nothing more was suspected. About 12,000 "mingling reaches"
  weights were run again at that weight and a gram under it, and each was exact.
- Odd weights, times, durations, bag numbers, names and options, and the largest weight and bag
  number. UTF-16, a 200 MB line, a log cut short, a log given twice, a link, a folder, a full disk, and
  the report piped back in.
- Logs of 100,000 batches through three silos in a row, 100 belts, a rework silo, or a skim for each
  batch. Each took about a second.

### Bugs
**1. A large log takes minutes if its bag numbers don't rise throughout.** Here two bagging machines
take turns at the batches. Each has its own rising series of numbers, and logs each bag.

```python
print("silo s\nmixer m keeps 0g")
T = "2027-01-04T08:00:00Z"
print(T, "fill s with 50000t of X")
for b in range(50000):
    print(f"{T} draw 1t from s to m\n{T} batch B{b} from m")
    for i in range(40):
        print(T, f"bag {b % 2 * 10**7 + b * 40 + i} with 25kg of B{b}")
```

Run it with `--lot X --mingling 0g`. It should take seconds, since the same log with one series (`0`
in place of `b % 2`) takes 2.5 s. Nothing asks for bag numbers in order, and README.md warns of no
such cost. It took **160 s**, though its counts of bags were right. With a million bags, one series
took 1.3 s, two took 37 s, four took 58 s, and falling numbers took 161 s. With 250,000 bags, two
series took 2 s.

**2. A form feed or a stray CR at either end of a line is accepted.** This one is harmless.

    printf 'silo s\n\f2027-01-04T08:00:00Z fill s with 1kg of X\n' | tmp/main --lot X --mingling 0g

NOTES.md refuses "any control character but a tab", so this should exit with 1 at line 2, as it does
with `\v` in place of `\f`. It printed a report and exited with 0. So does a line that starts with CR,
or ends in a form feed or in CR CR LF. No event is lost, so it may be NOTES.md that should change.

### Gaps for the owner to decide
README.md or NOTES.md names each of these, and each was tried. X is the bad lot.

These can call a bad bag clear, with no warning in the report:
- **There's no allowance for time.** A heap of X that's due a second after the `batch` line leaves that
  batch plain "clear", even at 100 t of mingling.
- **A silo that's empty by the log is taken to be clean.** Fill 100 kg of X, draw it all, and fill again:
  what follows is plain "clear" at 200 kg of mingling. If the draw is logged a gram lighter, it's
  possibly affected.
- **Heaps that are piled on a stopped belt keep their order.** Draw good clay and then X onto one, and
  start it. They drop into a silo in the same instant, but with no mingling the first 100 kg out is
  clear. The same goes for a `fill` of X at the instant that a belt drops good clay into that silo.
  Only two or more belts count as a tie.
- **Punctuation makes another lot.** Beside a fill of `X`, a fill of `X,`, `X.` or `"X"` is accepted
  as a different lot, so what's made of it is clear.
- **A log that's cut between lines, or has a line twice, looks whole.** One good fill that's logged
  twice under X moves X up the silo, and with no mingling the batch that really got it is clear.
- **Rework that's logged as `scrap` and a new `fill`** makes a clear batch out of an affected one.

These can recall good bags:
- **Skimming off just the bad lot doesn't clear the silo,** though the ticket says "as if that powder had
  never been put in". Fill 1 t of good clay and 400 kg of X, skim 400 kg, and fill again. The 500 kg batch
  on each side of the cut is possibly affected from 1 g of mingling. At 200 kg it takes a skim of
  600 kg to clear them. This is the open question in NOTES.md.
- **A transfer is suspect as a whole.** After one draw of 20 t from just under X into a second silo,
  even its first 500 kg is possibly affected at 1 g of mingling.

These are slow:
- **Circulating a silo can use up the memory.** Draws of about 500 kg from a 21 t silo back into itself
  took 9 s and 1.5 GB for 32,000 draws, and 47 s and 6 GB for 64,000. If the silo is also filled and
  drawn for batches, 200,000 such draws take under a second.
- A million bags that are emptied into one silo one by one, and drawn out in 91,000 batches, took 197 s,
  where README.md says a minute. 40,000 deep skims a gram apart took 10 s. Neither is a likely log.

## 2027-01-09, second review, of commit 7ba296a
The code is the same as in the review above, so its bugs and gaps still stand. This one looked
elsewhere, and found one rare way to clear bad bags, and one more slow case. There was no panic.

### What was tried
- Whole reports, word for word, against a separate model: about 37,000 runs on random logs with every
  kind of line, mixed time zones, tabs, CR LF and comments that look like events. That covers likely
  ingredients, percentages, "with rework of" and the reason given for each verdict. Also 90,000 lines
  that can't be true, for the line number, and the bag that a refused `empty` names. All agreed.
- Misspelling the bad lot with each Unicode character's other case and other forms, each dash, and
  each space and format character.
- Years 0000 to 9999, a leap second, the end of summer time, and fractions of a second.
- A log that's replaced, emptied or added to while it's read. The example log cut at every byte, fed a
  byte at a time, and fed through a pipe that stalls. Closed and non-blocking input and output.
- Large logs of other shapes: feeders that log every second, thousands of lots, and a large recall.

### Bugs
**1. The bad lot in another case isn't refused if its name has a Turkish `ı` or `İ`.** This is rare,
but it clears bad bags.

    printf '%s\n' 'silo s' 'mixer m keeps 0g' > a.log
    printf '2027-01-04T08:00:00Z %s\n' 'fill s with 1t of sarı-1' 'draw 1t from s to m' \
      'batch B1 from m' 'bag 1-40 with 25kg of B1' 'fill s with 1t of SARI-1' >> a.log
    tmp/main a.log --lot SARI-1 --mingling 200kg

NOTES.md refuses a fill whose lot "differs from the bad one only in case", and `SARI-1` is `sarı-1` in
capitals. So this should exit with 1 at line 3, as it does with `sari-1`. It exited with 0 and called
bags 1-40 **clear**. `KİL-1` and `kil-1` also pass as two lots. No other letter's case got through.

**2. A month of weigh feeders that log every second takes two minutes.** Here one feeds a day silo
that holds 60 t, and another draws from it.

```python
from datetime import datetime, timedelta
STOCK = 60000
print("silo store\nsilo day\nmixer m keeps 0g")
for t in range(30 * 86400):
    T = (datetime(2027, 1, 4) + timedelta(seconds=t)).isoformat() + "Z"
    if t % 20000 == 0: print(T, "fill store with 20t of", f"L{t}" if t else "X")
    print(T, "draw 1kg from store to day")
    if t >= STOCK: print(T, "draw 1kg from day to m")
    if t > STOCK and t % 1000 == 0: print(T, f"batch B{t} from m")
```

Run it with `--lot X --mingling 200kg`. It should take seconds, since a log of the same length with
`STOCK = 100` takes 1.9 s. It took **118 s**, for 2,500 batches. One week took 26 s, or 63 s with a
200 t silo. README.md does say that a draw is slower the more layers its silo holds, but it names only
`empty` lines as making them, and this log has none.

### More gaps for the owner to decide
Each follows from README.md, NOTES.md or the spec, and each was tried. X is the bad lot.

These can call a bad bag clear, with no warning in the report:
- **Only a mixer carries a trace.** Send 1 t of X along a belt, clean the mixer but not the belt, and
  send good clay after it. That batch is plain "clear" at 100 t of mingling. The log has no bagging
  machine either, so bag 41 is clear though it's filled straight after 40 bags of pure X.
- **A belt's `start` and `stop` lines can both be missing.** Draw 100 kg of X onto a belt that the log
  never starts. It stays there for good, and the batch at the belt's end is plain "clear" an hour
  later. The only sign is under In equipment, which doesn't say that it's on a belt.
- **Some marks that look like a dash make another lot.** Beside `BC-102`, a fill of `BCー102`, with the
  mark that the hyphen key gives in Japanese input, is accepted, and its bags are clear. So is one with
  a soft hyphen (U+00AD) or a hyphen bullet (U+2043).

This can put a bag in the wrong suspect list:
- **Rounding adds up over many small draws of rework.** Rework 1 t that holds 500 g of X into a silo,
  and make two 500 kg batches of it. With draws of 50 kg, each gets 250 g and is affected. With draws
  of 1 kg, one gets all 500 g, and the other gets none and is only possibly affected.

This can use up the memory:
- **A large recall on one `empty` line.** Empty 80,000 bags from 2,000 batches into a silo, and use
  100 kg of it in each later batch. Each of those 20,000 batches names all 2,000 after "with rework
  of", so a 2 MB log took 6 GB and gave a 290 MB report. 120,000 bags took 15 GB, and 20,000 took
  380 MB.
