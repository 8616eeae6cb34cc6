# Notes

## Open questions
None.

## Rules that must always hold
1. Every gram delivered, of every lot, is still in the plant, bagged or recorded as waste. It's
   counted exactly once, however often it's reworked.
2. Material advances on a belt only while it runs.
3. Mixer residue carries into later batches until a logged cleaning.
4. Allowing more mingling never shortens the suspect list.
5. A bag that could hold the bad lot, within the stated allowance, is never called clear. If belts
   drop heaps in one place at the same instant, that holds whichever of them really came first.
6. A log that can't be true, or a lot that was never delivered, gets an error and no report.
7. No log that ends in the middle of a line gets a report.
8. Rework never washes powder clean. At any allowance, a batch or bag that could hold some of a
   suspect batch or bag is never called clear.
9. A log that also spells the bad lot in another case never gets a report.

## Other rules
- The log's times and the belts' running times are exact. There's no allowance for time.
- The mingling allowance is one weight, for all silos: in each silo that it passes through, a gram
  may leave up to that much earlier or later than its layer does. It has no default, since a guess
  that's too small would clear bad bags.
- A layer that goes from silo to silo is suspect as a whole. So after one draw of 20 t that lay just
  under the lot, all 20 t are possibly affected at 1 g of mingling. Logging a transfer as several
  draws narrows that.
- Affected means a gram or more of the lot in a batch's likely ingredients. A mixer's shares are
  rounded to whole grams, up or down. If that leaves all of the lot in the residue, the batch is
  possibly affected.
- Rework takes a batch's remaining lots in proportion, to within a gram. So does emptying some of a
  bag line's remaining bags, wherever they lie in its range, and so does a draw or a skim that cuts a
  layer of rework. A piece whose share of the bad lot is rounded to nothing is still suspect.
- When each batch is reworked into the next, the lot's last gram may be rounded into the rework every
  time. Each such batch is affected, by 0.001 kg. The owner has chosen to keep that rounding.
- All that one `rework` or `empty` line sends is one even blend, in one layer or heap. It's as
  suspect as its batch, or as its most suspect bag, whatever has been cleaned since. It changes the
  verdict of no earlier batch, and of no bag that's still full.
- "With rework of" follows the likely ingredients, so it takes heaps that land at once in the order
  that their belts were declared. It names every batch of an `empty` line, even for one gram of it.
- A skim sends just its weight from the top of just that silo to waste, newest powder first. The next
  fill lies directly on what's left, and mingling is measured with no gap. No earlier batch or bag
  changes.
- A skim isn't known to get every gram, so the silo remembers a suspect layer that's skimmed off, and
  rule 5 has no exception for it. Weights and likely ingredients go on as if the skimmed powder had
  never been put in.
- A skim leaves the stock under it just as suspect as it was. If a suspect layer is skimmed off, but
  the allowance would have let some of it sink below the cut, that may also lag into later fills, by
  up to the allowance from the cut. If the skim went at least the allowance below the layer, it's gone.
- A silo that's drawn or skimmed to exactly nothing is empty, so nothing mingles from before then into
  later fills. If one gram is left, it can.
- A fill is refused if its lot differs from the bad one only in case, in the kind of dash, in
  invisible characters, in how Unicode writes the same letter, or by a `#` and more at its end. So if
  `k1` and `K1` really are two lots, one has to be renamed to trace either. Any other slip, such as
  `BC-1O2` or a Cyrillic `В`, makes another lot.
- In that comparison, `i`, `I`, `ı` and `İ` count as one letter, and so does any of them with a
  separate dot above. Other accents still count. Other lots' names are compared exactly.
- A draw, a rework or an emptying happens in an instant, and goes along a belt as one heap. A belt
  doesn't mingle anything. A skim is instant too.
- What reaches the end of a belt at the very time of a line lands before that line takes effect.
  Lines with the same time take effect in the order they're written.
- The trace ends at the log's last event, even if a belt is still running.
- A mixer that `keeps 0g` still carries a trace until it's cleaned.
- A log is refused if it draws, skims, bags, scraps or reworks nothing or more than there is, makes a
  batch of no more than the residue, starts a running belt or stops a stopped one, goes back in time,
  or uses an equipment name, a batch name or a bag number twice, even an emptied bag's. So is one whose
  fills, draws, rework and emptied bags add up to 2^63 grams. So is one that names equipment or a batch
  that isn't there yet, or the wrong kind of equipment.
- An `empty` line is refused if any of its bags was never filled or is already emptied, and the
  message names the lowest such bag.
- A last line with no line break is refused as cut off, even if it's blank, a comment or malformed,
  or ends in a lone CR. An earlier bad line is reported first. A byte-order mark at the start isn't
  part of a line, so a log with nothing else is empty.
- Lines end in LF or CR LF. Form feeds and stray CRs are accepted among the spaces and tabs at either
  end of a line, but the last line still needs its LF. Anywhere else they're refused, and so is any
  other line break, and any other control character but a tab. That holds even in a comment, where it
  could hide the event after it.
- Names are single words, and are compared exactly, so `m1` isn't `M1`.
- A run traces one lot. An option that's given twice is refused.
- Bag numbers are numbers, so `007` is bag 7. The report gives times in UTC.
