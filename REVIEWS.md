# Reviews

## 2027-01-09, of commit 58668c8
No wrong verdict or weight turned up, and no panic. There's one slow case that a real plant could
meet, and one harmless departure from NOTES.md.

### What was tried
- 50,000 random logs, against a separate model that follows each gram through silos, belts, mixers,
  skims, rework and emptied bags. Nothing that could hold the lot was called clear, and the totals
  agreed. With no belts and no transfers, nothing more was suspected. About 12,000 "mingling reaches"
  weights were run again at that weight and a gram under it, and each was exact.
- Odd weights, times, durations, bag numbers, names and options, and the largest weight and bag
  number. UTF-16, a 200 MB line, a log cut short, a log given twice, a link, a folder, a full disk, and
  the report piped back in.
- Logs of 100,000 batches through three silos in a row, 100 belts, a rework silo, or a skim for each
  batch. Each took about a second.

### Bugs
**1. A large log takes minutes if its bag numbers don't rise throughout.** Here two bagging machines
take turns at the batches. Each has its own rising series of numbers, and logs each bag.

```python
print("silo s\nmixer m keeps 0g")
T = "2027-01-04T08:00:00Z"
print(T, "fill s with 50000t of X")
for b in range(50000):
    print(f"{T} draw 1t from s to m\n{T} batch B{b} from m")
    for i in range(40):
        print(T, f"bag {b % 2 * 10**7 + b * 40 + i} with 25kg of B{b}")
```

Run it with `--lot X --mingling 0g`. It should take seconds, since the same log with one series (`0`
in place of `b % 2`) takes 2.5 s. Nothing asks for bag numbers in order, and README.md warns of no
such cost. It took **160 s**, though its counts of bags were right. With a million bags, one series
took 1.3 s, two took 37 s, four took 58 s, and falling numbers took 161 s. With 250,000 bags, two
series took 2 s.

**2. A form feed or a stray CR at either end of a line is accepted.** This one is harmless.

    printf 'silo s\n\f2027-01-04T08:00:00Z fill s with 1kg of X\n' | tmp/main --lot X --mingling 0g

NOTES.md refuses "any control character but a tab", so this should exit with 1 at line 2, as it does
with `\v` in place of `\f`. It printed a report and exited with 0. So does a line that starts with CR,
or ends in a form feed or in CR CR LF. No event is lost, so it may be NOTES.md that should change.

### Gaps for the owner to decide
README.md or NOTES.md names each of these, and each was tried. X is the bad lot.

These can call a bad bag clear, with no warning in the report:
- **There's no allowance for time.** A heap of X that's due a second after the `batch` line leaves that
  batch plain "clear", even at 100 t of mingling.
- **A silo that's empty by the log is taken to be clean.** Fill 100 kg of X, draw it all, and fill again:
  what follows is plain "clear" at 200 kg of mingling. If the draw is logged a gram lighter, it's
  possibly affected.
- **Heaps that are piled on a stopped belt keep their order.** Draw good clay and then X onto one, and
  start it. They drop into a silo in the same instant, but with no mingling the first 100 kg out is
  clear. The same goes for a `fill` of X at the instant that a belt drops good clay into that silo.
  Only two or more belts count as a tie.
- **Punctuation makes another lot.** Beside a fill of `X`, a fill of `X,`, `X.` or `"X"` is accepted
  as a different lot, so what's made of it is clear.
- **A log that's cut between lines, or has a line twice, looks whole.** One good fill that's logged
  twice under X moves X up the silo, and with no mingling the batch that really got it is clear.
- **Rework that's logged as `scrap` and a new `fill`** makes a clear batch out of an affected one.

These can recall good bags:
- **Skimming off just the bad lot doesn't clear the silo,** though the ticket says "as if that powder had
  never been put in". Fill 1 t of good clay and 400 kg of X, skim 400 kg, and fill again. The 500 kg batch
  on each side of the cut is possibly affected from 1 g of mingling. At 200 kg it takes a skim of
  600 kg to clear them. This is the open question in NOTES.md.
- **A transfer is suspect as a whole.** After one draw of 20 t from just under X into a second silo,
  even its first 500 kg is possibly affected at 1 g of mingling.

These are slow:
- **Circulating a silo can use up the memory.** Draws of about 500 kg from a 21 t silo back into itself
  took 9 s and 1.5 GB for 32,000 draws, and 47 s and 6 GB for 64,000. If the silo is also filled and
  drawn for batches, 200,000 such draws take under a second.
- A million bags that are emptied into one silo one by one, and drawn out in 91,000 batches, took 197 s,
  where README.md says a minute. 40,000 deep skims a gram apart took 10 s. Neither is a likely log.
