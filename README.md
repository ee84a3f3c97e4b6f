# Sequencing Pool Shares

A web page that divides a sequencing run among samples, and turns the shares into volumes that a technician can really pipette. It has no server, and keeps its data in the browser. It's written in Stet, whose pages are experimental and have been tried mostly in Chromium.

    stet run --watch    # serves it at http://127.0.0.1:8080
    stet test           # runs the tests, some of them in Chromium; --scripts also prints to PDF
    stet prove          # proves the claims
    stet release        # writes the site to site/dist

## Using it

A first visit shows an example, and **New pool** clears it.

- **Design.** Add samples, or paste them from a spreadsheet. Each has a tag, a concentration, the volume that you have, a genome size and a wanted depth, and may have a well. Set the run, the pool and your pipette. Drag a sample's boost to raise its share, and the rest thin.
- **Bench sheet.** It lists every volume, with dilutions or sub-pools for amounts that are too small to measure, and fills for those that are larger than the pipette. Tick the steps off, print them, or download them.
- **Compare.** Save a few pools, and drag the yield down to see which samples each one still reads deeply enough.

## Sub-pools and wells

**Use sub-pools**, in the pool's settings, mixes samples that need the same dilution in one tube, where each would have had its own. It starts off, and is off in whatever an earlier version saved. Beside it are the steps, extra tubes, volume and concentration that the other choice would give.

- A sample qualifies if its whole dilution, 1:N, is from 1:2 to 1:1,000, and its own tube holds the volume that its last dilution would give the pool. Two or more with the same N make a sub-pool, and each puts that volume into it, undiluted.
- Exactly one Nth of a sub-pool goes into the pool. That draw is the smallest that the pipette can take for which the sub-pool's buffer is nothing, or also a volume that it can take.
- The sheet has the pool's buffer, then the sub-pools, smallest N first, then the other samples.
- The warning about concentration suggests sub-pools just when they're off and would bring it within 5%. It doesn't advise a larger pool while a sample runs out.

A sample's **well** is any text, such as B07 or P2-B07. It's shown on each step that draws from the sample's own tube, and changes no volume, depth or tick. A warning names pooled samples that have the same well, ignoring case and spaces. Blank wells never match.

## Steps that are larger than the pipette

**Maximum, µL** is the most that your pipette holds, up to 10,000 µL. Blank means that there's none, which is how it starts, and how whatever an earlier version saved opens. It has to be at least five times the minimum and five times the increment, and an entry in any of the three fields that would break that isn't kept. It changes no step's volume, no depth and no tick.

A larger step is done in **fills**: as many full ones as fit, and then the rest, if there's any. It's still one step, with one tick. Its fills are under it, and in the last column of the CSV, as in "4 × 20.00 + 8.40". A step that fits shows none.

The pipette has to be able to measure each fill, as it does each step. That comes first in two cases, **which the ticket didn't mention**:

- If the rest would be less than the minimum, the last full fill gives up just enough to make it measurable. With a pipette that takes from 1 to 20 µL, 40.40 is "20.00 + 19.40 + 1.00", and not "2 × 20.00 + 0.40".
- If the maximum isn't a multiple of the increment, a full fill is the multiple below it. With a maximum of 7.55, by 0.1, that's 7.50.

## The rules that it keeps

These rules are proved for every input, except where one says that a part is only tested. They share three limits:

- The proofs cover working the figures out, from the numbers in the table to the rows of the CSV. Reading what's typed or imported is only tested, and so is that the page draws and prints the current plan's answers.
- They hold for any calculation that finishes. It isn't proved that none stops with an error, though tests try the ends of every range.
- A sample's share is met to within half an increment of the pipette. That's 5% of 1 µL with an increment of 0.1 µL, but half of it with an increment of 1 µL. "Short of its share" and "over its share" mean by more than that.

1. **No step asks for less than the pipette's minimum.** That's every line of the bench sheet, including dilutions, sub-pools and buffer, and each of its fills. Every volume is a multiple of the pipette's increment.
2. **No step takes more liquid than there is,** from a sample, a dilution of it or a sub-pool. A sub-pool's draw is the last of its steps. What the sheet says is left over, of a sample or a sub-pool, is what it held, less what its steps take.
3. **Samples with the same tag never share a pool.** Two tags are the same if they have the same letters and digits, or clash by [the rules below](#where-the-brief-was-silent), which miss some ways of writing one tag twice. Saved data is checked for this as it's read. It's proved that a pair of sequences in capitals is divided at its plus. Dividing any other pair, reading the numbers in a kit's name and refusing an unclear tag are only tested.
4. **Predicted depths come from the rounded volumes.** The sheet and the CSV have the very volumes that the prediction uses, in order, with each sample's own depth. The DNA in a dilution or a sub-pool is worked out exactly from what was mixed. A depth is the sample's part of the pooled DNA, times the run's usable bases, over its genome, rounded down. The depths never add up to more bases than the run gives.
5. **Each sample gets its share,** in proportion to its genome size × wanted depth × boost. There are three exceptions. One that has too little to pipette gets none, one that runs out gives all that can be drawn, and one that's still too strong after three dilutions of 1:100 gives the least that it can.
6. **Raising one sample's boost never lowers the share that it's due, and never raises another's.** Apart from rounding, no other sample puts more DNA in the pool than it did. But if a sample runs out or is too strong, another's *depth* can rise a lot. Say that A and B have both run out. Boosting A gets no more from A, but takes less of the rest, so B is a larger part of the pool: it went from 13× to 24× in one test.
7. **The lowest yield that's given for a sample is exact.** At any whole percentage up to 120, the sample reaches its wanted depth just when the yield is at least that.
8. **The buffer is within half an increment of what the pool's concentration needs.** There's none only if the pool is already too weak, or needs less than the pipette can take. So a pool can miss the volume or the concentration that you asked for. The volume that's shown is the sum of what goes in, and the concentration is right to the nearest 0.01 nM.
9. **Every sample that runs out is counted in a warning, and after "Make … µL instead" none runs out.** Running out means giving all that can be drawn, and still being short of its share. This leaves out a sample that has too little to pipette at all, whose warning is only tested, and which a smaller pool doesn't help. The offer is the most whole microliters that would do, if that's at least 1. Beside it are that pool's volume and concentration, whether rule 16 would warn of it, and each sample that would be over its share. That the click makes that pool is only tested.
10. **Compare counts the samples whose depth reaches what's wanted,** out of all in the pool, including any that has too little to pipette. "All are deep enough from" is exact. The verdict has just the pools with the highest count, and none if that's 0.
11. **A dilution's name says exactly how much weaker it is than its sample,** and each step names the tubes that it uses. A step has a sample's well just when it draws from that sample's own tube. That no two tubes have the same name is only tested.
12. **A saved pool that can be read is never lost or hidden because of another.** Each one in the stored list is either listed or kept as unreadable, and only discarding removes an unreadable one. Saving replaces at most one pool, deleting removes at most one, and bringing one back removes none. That the pool they pick is the one with that name is only tested, and so are reading and writing the stored text.
13. **Sub-pools change the work, never the shares.** Each sample goes in once, by a sub-pool or by its own steps, and puts exactly the same DNA in the pool as without them. The sheet never has more steps.
14. **The sub-pools are just those [described above](#sub-pools-and-wells),** with those samples, in that order, and with that draw.
15. **The steps, volume and concentration beside "Use sub-pools" are those of the other choice,** and it says that nothing would change just when the two recipes are the same. Counting the extra tubes is only tested.
16. **There's a warning just when the concentration is more than 5% off.** That's proved of the concentration as it's shown, to 0.01 nM, so a very dilute pool can be much further off with no warning: 0.0151 nM passes for 0.02. The warning suggests sub-pools just when they're off and would end it, and a larger pool just when no sample runs out. A larger pool may not help.
17. **A step's fills add up to exactly its volume, and none is more than the maximum.** Every kind of step has fills just when it's larger than the maximum, and they're those [described above](#steps-that-are-larger-than-the-pipette), with equal ones counted together. Each row of the CSV has its own step's. Writing them as "4 × 20.00 + 8.40" is only tested.
18. **The maximum changes no step's volume, and no depth.** That it changes no tick is only tested. That it's at least five times the minimum and the increment is checked whenever a pipette is made or read, and turning an entry down is only tested.

The rest is only tested: converting ng/µL, the CSV's quoting, the steps' notes, that a dilution is needed and is the mildest, the share in percent, the bases wanted, the other warnings, that a well changes no volume, depth or tick, matching samples between pools, ticks and the warning about them, printing, touch, the rest of saving, undo, and exporting.

One test follows the downloaded CSV of generated plans, with sub-pools off and on, on a plain model of the bench, which knows a tube only by its name. It compares what reaches the pool, and what's left over, with what the sheet says, and adds up each step's fills. Page tests read the figures, steps and drawings back, and compare them with that download and with answers that were worked out separately.

test/print.mjs prints sheets of up to 384 samples to PDF, on A4 and US Letter, and reads them back. Every step has to be there, with the closing line after the last, and no text may be cut off or have a text or a rule over it. That's only tested, and only in Chromium.

## Where the brief was silent

- The whole run is always shared out. A sample's weight is its genome size × its wanted depth × its boost, so a boost buys a margin without changing what counts as deep enough.
- Tags are the same if their letters and digits are, whatever their case. A tag of four or more letters, all A, C, G or T, is a sequence. Sequences are compared one index at a time, and only as far as the shorter index goes, so ATTACTCG+TATAGCCT clashes with ATTACTCGAT+TATAGCCTGT and with ATTACTCG. They also clash if all the letters of one are the start of the other's. A pair is divided at its plus, or failing that at its first other mark or space. It needn't have a plus, so a pair with nothing between its indexes is read as one index, and one index that's split into two runs of six or more is read as a pair. Either can hide a clash with a tag of another length. Sequences that differ in just one or two letters get a warning. The page can't know that a kit's name, such as UDI-017, stands for a sequence that's also in the list.
- Any other tag is a kit's name. Names also clash if they have the same letters and numbers in the same order. A number is a run of digits, and zeros in front of it don't count, so UDI-017 clashes with udi17. A name with a plus is a pair, divided at its first plus. Two pairs clash if both halves do, and a single name clashes with a pair whose first half it clashes with, as D701 does with D701+D501. D701+ counts as a single name. No other mark divides a name, and nor does a second plus, so **D701 and D701-D501 can share a pool**. A name and a sequence are compared as two names.
- A tag with six of A, C, G and T in a row has to be a sequence and nothing else, so ATTACTCG+N/A and D701-ATTACTCG are refused. It can have one plus. Without that, it's one run of letters, or two of at least six each, so ATTA CTCG is refused too. If such a tag is already in a saved pool, it stays there with a warning, and may hide a clash until it's retyped.
- A sample whose tag is taken stays in the table, out of the pool. Ticking it swaps it in. If an earlier version saved a design or a pool with two that now clash, the later one is left out as it's read.
- A sample that runs out gives what it has, and the page offers a smaller pool if that would give it its share, whatever else that costs. The offer isn't printed. No dead volume is set aside, so a step can take a tube's last drop. Enter what can really be drawn, or that sample gets a little less than its predicted depth.
- A dilution is the mildest of 1:2, 1:5, 1:10, 1:20, 1:50 and 1:100 that's enough, with up to three in a series.
- On the bench sheet, a sample whose name could mean another tube, even one that's left out of the pool, goes by its tag too, as in "Rice [ATTACTCG]". If one that's left out has both the same name and the same tag, the sheet can't tell them apart. A name could mean a sub-pool if its only letters are those of "sub-pool", as in "Subpool #2", and the sheet has any sub-pool. So a sheet with none reads as it always did.
- **New pool** keeps the choice of sub-pools and the pipette's maximum, as it does the other settings.
- In the steps' CSV, a sub-pool's buffer and its draw have no tag or depth. In the drawing, the reads stay in the table's order, and the tube's parts are in the sheet's. A key under the tube names each sub-pool, since its part is often too thin for a label.
- A fill is written as a step's volume is, to two places and with no commas. The heading gives the maximum as it was entered, even if a full fill is less.
- Only case and spaces are ignored in a well, so **B7 and B07 don't match**. The warning counts every sample that's ticked, even one that's too scarce to pipette.
- Buffer aims for the pool's concentration, and lets its volume drift. If the concentration is more than 5% off, the page says so.
- A warning about more than five samples or pairs names four, and an import lists its first five problems. **Show all** opens either to its whole list, and it prints as it's shown.
- Ticks on the bench sheet count only for the samples, volumes and tubes that they were made on, and each sheet keeps its own until they're cleared. A renamed sample is the same one. One that's added or imported again is a new one.
- When the design goes from a sheet that has ticks to one that has none, even one with no steps, the bench sheet warns, and counts the ticks of the sheet that was left. That lasts through changes and reloads, until a step is ticked, Clear ticks is confirmed, or a sheet with ticks is back. A slider's whole drag is one change, so a sheet that it only passes doesn't count.
- A finger sets a boost when it's lifted, by a tap or a sideways drag, and until then the figures only show what that would give. A touch that scrolls or is interrupted changes nothing. Scrolling leaves the yield under Compare alone too. This is tested in Chromium's touch emulation, and not on a real phone.
- On the bench sheet, the undo and redo keys change nothing, and a message says to click a step to untick it. The Undo and Redo buttons work on every screen, and change the design, never a tick.
- Each time that the browser refuses to save a pool, or to bring one back, a message names it, and stays until it's dismissed. The pool is listed until the page is reloaded, but the design counts as not saved.
- Compare says how many saved pools can't be read, and can download their stored text or, after asking, discard them. Until then they're kept, through saves, deletions and reloads. If the stored text isn't a list of pools at all, as when it's cut short, it counts as one. A pool that becomes readable again is listed, with "(restored)" after its name if that's taken.
- A saved pool keeps what was entered, including its own run, and its volumes are worked out afresh. Samples are matched between pools by name and tag.
- An import needs headings, with a unit for the concentration and the genome size, and takes all its lines or none. A line has to have just as many cells as the line of headings, counting blank ones, unless it has nothing in any cell, and then it's skipped. **A line that has gained one cell and lost another has the right number, and may be read into the wrong columns.** Numbers are kept to two places. One such as 16,000 is refused, since it could be read two ways, and so is 16.000 if it's in Mb or bp, or the list has decimal commas. "In pool" takes yes, y, true or 1, and no, n, false or 0, and a blank means yes. ng/µL is converted at 660 g/mol for a base pair.
- An import's volumes are in µL, and none can be below 0. "Volume (L)", "Volume (mL)" and "ng/L" aren't headings that it knows. "Index 1 (i7)" and "Index 2 (i5)" are a tag's two indexes.
- The preview of a list that can be imported names each column that it ignores, unless its heading is blank. That includes one that it knows and reads on no line: ng/µL and bp where every line has nM, and Mb where every line has Gb.
- The machines' outputs and the suggested genome sizes are round figures, to check against your own. Depths assume that every library is read equally well, which real ones aren't quite.

## The code

In site/src, rules/ has the arithmetic and its claims, with the longer proofs' lemmas in rules/proofs/. text/ reads and writes text, and has the bench sheet's claims. state/ has what's saved, and views/ draws it. test/ has the script that prints, which needs node and Chromium.

The page uses Stet's look, data_table, dialog, toasts, tabs, tooltips, shortcuts, combobox, uploads, icons and undo. It leaves these:

- data_table's grid, since the table of samples has sliders and checkboxes that should work at a touch, with no cell cursor.
- data_table's cards in that table, which has a tighter layout of its own for tablets and phones. It can't be sorted there.
- data_table for the bench sheet, which is a list whose order mustn't change.
- diff_view for Compare, since it compares two texts, and here there are several pools' numbers.
