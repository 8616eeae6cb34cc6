# Notes

## Open questions
SPEC.md is a brief, so these were decided without asking. Each is the owner's to overrule.

- **Are the log's times, and the belts' running times, exact?** They're taken to be, and `--mingling`
  doesn't cover them. A heap of the lot that lands a second after a `batch` line leaves that batch
  clear. If two heaps land in a silo at once, the order in which their belts were declared can decide
  between affected and clear. The alternative is a second allowance, for time.
- **Is it too cautious about clay that goes from silo to silo?** Each layer of such a draw is suspect
  as a whole if any part of it is. So after one draw of 20 t that lay just under the lot, all 20 t are
  possibly affected at 1 g of mingling, and a silo that's circulated soon is too. That can only
  lengthen the suspect list, and logging a transfer as several draws narrows it. The alternative is
  to follow how exposure varies within a layer.
- **What does the mingling allowance measure?** It's one weight, for all silos: in each silo that it
  passes through, a gram may leave up to that much earlier or later than its layer does. It has no
  default, since a guess that's too small would clear bad bags.
- **Where is the line between affected and possibly affected?** A bag is affected if the likely
  ingredients of its batch, with no mingling, have at least a gram of the lot. It's possibly
  affected if the lot could only have got there by mingling, or as a trace in an uncleaned mixer.
  A mixer's shares are rounded to whole grams, up or down. If that leaves all of the lot in the
  residue, the batch is possibly affected, "by a trace of mixer residue", even if the mixer was
  clean before it. The alternative is to call a batch affected if the mixer held a gram of the lot.
- **Is a silo that's drawn down to exactly nothing really empty?** It's taken to be, since every
  gram has been accounted for. So nothing mingles from before that draw into later fills. If one gram
  is left, the same later batch can be possibly affected. The alternative is to wait for a `clean`.
- **Should a log have to end in a line break?** It needn't, so one that's cut off in its last line
  may be accepted. If the cut takes off a bag line's top-up, those bags can be clear.
- **How near to the bad lot's name is too near?** A fill is refused if its lot differs from that only
  in case, in the kind of dash, in invisible characters, in how Unicode writes the same letter, or
  by a `#` and more at its end. So if `k1` and `K1` really are two lots, one has to be renamed to
  trace either. Any other slip, such as `BC102`, `BC-1O2` or a Cyrillic `В`, makes another lot, whose
  bags can be clear. Catching those would take a list of the real lots. The last table has every name.

## Rules that must always hold
1. Every gram delivered, of every lot, is still in the plant, bagged or recorded as waste.
2. Material advances on a belt only while it runs.
3. Mixer residue carries into later batches until a logged cleaning.
4. Allowing more mingling never shortens the suspect list.
5. A bag that could hold the bad lot, within the stated allowance, is never called clear.
6. A log that can't be true, or a lot that was never delivered, gets an error and no report.

## Other rules
- A draw happens in an instant, and goes along a belt as one heap. A belt doesn't mingle anything.
- What reaches the end of a belt at the very time of a line lands before that line takes effect.
  Heaps that land at once do so in the order their belts were declared. Lines with the same time
  take effect in the order they're written.
- The trace ends at the log's last event, even if a belt is still running.
- A mixer that `keeps 0g` still carries a trace until it's cleaned.
- A log is refused if it draws, bags or scraps more than there is, makes a batch of no more than the
  residue, starts a running belt or stops a stopped one, goes back in time, or uses an equipment
  name, a batch name or a bag number twice. So is one whose fills and draws add up to 2^63 grams.
  So is one that names equipment or a batch that isn't there yet, or the wrong kind of equipment.
- Lines end in LF or CR LF. Any other line break inside a line is refused, and so is any control
  character but a tab. That holds even in a comment, where it could hide the event after it.
- Names are single words, and are compared exactly, so `m1` isn't `M1`. A batch that's named `and`
  can't be bagged.
- A run traces one lot. An option that's given twice is refused.
- Bag numbers are numbers, so `007` is bag 7. The report gives times in UTC.
