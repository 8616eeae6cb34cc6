# Notes

## Open questions
SPEC.md is a brief, so these were decided without asking. Each is the owner's to overrule.

- **What does the mingling allowance measure?** It's one weight, for all silos: in each silo that it
  passes through, a gram may leave up to that much earlier or later than its layer does. It has no
  default, since a guess that's too small would clear bad bags.
- **Where is the line between affected and possibly affected?** A bag is affected if the likely
  ingredients of its batch, with no mingling, have at least a gram of the lot. It's possibly
  affected if the lot could only have got there by mingling, or as a trace in an uncleaned mixer.
- **Is a silo that's drawn down to exactly nothing really empty?** It's taken to be, since every
  gram has been accounted for. So nothing mingles from before that draw into later fills.

## Rules that must always hold
1. Every gram delivered, of every lot, is still in the plant, bagged or recorded as waste.
2. Material advances on a belt only while it runs.
3. Mixer residue carries into later batches until a logged cleaning.
4. Allowing more mingling never shortens the suspect list.
5. A bag that could hold the bad lot, within the stated allowance, is never called clear.
6. A log that can't be true, or a lot that was never delivered, gets an error and no report.
