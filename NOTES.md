# Notes

## Open questions
None.

## Rules that must always hold
1. Every gram delivered, of every lot, is still in the plant, bagged or recorded as waste. It's
   counted exactly once, however often it's reworked.
2. Material advances on a belt only while it runs.
3. Mixer residue carries into later batches until a logged cleaning.
4. Allowing more mingling never shortens the suspect list.
5. A bag that could hold the bad lot, within the stated allowance, is never called clear. If belts
   drop heaps in one place at the same instant, that holds whichever of them really came first.
6. A log that can't be true, or a lot that was never delivered, gets an error and no report.
7. No log that ends in the middle of a line gets a report.
8. Rework never washes powder clean. At any allowance, a batch or bag that could hold some of a
   suspect batch or bag is never called clear.
9. A log that also spells the bad lot in another case never gets a report.

## Other rules
These are the ones that neither SPEC.md nor README.md gives.

Powder and time:
- Shares are whole grams, and each lot's is rounded up or down. That goes for a batch from its mixer,
  for what's taken from a batch, for a draw or a skim that cuts a layer of rework, and for some of a
  bag line's remaining bags, wherever they lie in its range. Affected means a gram or more of the lot,
  so powder whose share is rounded to nothing is possibly affected.
- A draw, a skim, a rework or an emptying happens in an instant. What one line sends goes along a belt
  as one heap, and a belt doesn't mingle anything.
- What reaches the end of a belt at the very time of a line lands before that line takes effect. Lines
  with the same time take effect in the order they're written. The trace ends at the log's last event,
  even if a belt is still running.
- Mingling is measured across a skim's cut with no gap. A silo is only empty once it's drawn or skimmed
  to exactly nothing, so if one gram is left, earlier powder can mingle into later fills.
- A mixer that `keeps 0g` still carries a trace until it's cleaned.
- "With rework of" follows the likely ingredients, even where heaps landed at once. It names every
  batch of an `empty` line, even for one gram of it.

Names and numbers:
- Names are single words, and are compared exactly, so `m1` isn't `M1`. But a fill is refused if its
  lot differs from the bad one only in case, in the kind of dash, in invisible characters, in how
  Unicode writes the same letter, or by a `#` and more at its end. There `i`, `I`, `ı` and `İ` count as
  one letter, with or without a separate dot above, while other accents and a Cyrillic `В` still make
  another lot. So if `k1` and `K1` really are two lots, one has to be renamed to trace either.
- Bag numbers are numbers, so `007` is bag 7. The report gives times in UTC.

Refusals:
- The command traces one lot, and refuses an option that's given twice. It's refused without
  `--mingling` too, since a default that's too small would clear bad bags.
- A log is refused if it draws, skims, bags, scraps or reworks nothing or more than there is, makes a
  batch of no more than the residue, starts a running belt or stops a stopped one, goes back in time,
  or uses an equipment name, a batch name or a bag number twice. So is one whose fills, draws, rework
  and emptied bags add up to 2^63 grams. So is one that names equipment or a batch that isn't there
  yet, or the wrong kind of equipment.
- An `empty` line is refused if any of its bags was never filled or is already emptied, and the
  message names the lowest such bag.
- A last line with no LF is refused as cut off, even if it's blank, a comment or malformed, or ends in
  a lone CR. An earlier bad line is reported first. A byte-order mark at the start isn't part of a
  line, so a log with nothing else is empty.
- Lines end in LF or CR LF. Apart from the blanks that README.md allows at either end of a line, any
  other line break is refused, and so is any control character but a tab. That holds even in a
  comment, where it could hide the event after it.
