# Sequencing Pool Shares

This web page divides a DNA sequencing run among samples, and turns the shares into volumes that a technician can really pipette. It has no server, and keeps its data in the browser.

- A **pool** is one tube in which many samples are mixed, so that a machine can read them all in one run. The more of a sample's DNA is in it, the larger that sample's share of the reads.
- A **tag** tells one sample's reads from another's. It's a short sequence, such as ATTACTCG, or a kit's name for one, such as UDI-017.
- A **depth** is how many times each position of a sample's genome gets read, as in 30×.

## Start it and make a pool

The page is written in Stet. Run this in the project's folder, and open http://127.0.0.1:8080.

    stet run --watch

A first visit shows an example. To make a pool of your own:

1. Click **New pool**, and then **Import**.
2. Paste this list, and click **Replace all**. Each line has a sample's name, its tag, its concentration, the microliters that you have, its genome's size and the depth that you want.

   ```
   Sample,Tag,nM,Volume,Genome (Mb),Depth
   Rice,UDI-1,20,30,400,30
   Maize,UDI-2,10,40,2300,10
   Duckweed,UDI-3,150,20,150,20
   ```

3. Click **Bench sheet**. With the first visit's settings, it has no warning, and these six steps:

   ```
   68.70 µL buffer into pool
    6.30 µL Rice into pool
   24.20 µL Maize into pool
    8.00 µL buffer into Duckweed 1:5
    2.00 µL Duckweed into Duckweed 1:5
    1.10 µL Duckweed 1:5 into pool
   ```

Duckweed's share is too small to pipette, so it's diluted first. The pool is 100.30 µL at 4.00 nM, and the predicted depths are 80.12× for Rice, 26.76× for Maize and 55.96× for Duckweed. You can tick the steps off or print them, and **Download CSV** gives them as "Untitled pool steps.csv".

Under **Design**, you can add samples one by one, set the run, the pool and your pipette, and drag a sample's boost to raise its share. Under **Compare**, you can lower the run's yield, and see which samples each saved pool still reads deeply enough.

## What is proved

`stet prove` proves these rules for every input, from the numbers in the table of samples to the rows of the steps' CSV. They hold for any calculation that finishes. A sample is "short of" or "over" its share if it misses by more than half an increment of the pipette.

**The steps can be done.**

- No step or fill asks for less than the pipette's minimum, and each is a multiple of its increment.
- No step takes more liquid than a sample, a dilution or a sub-pool has. What the sheet says is left over is what the tube held, less what its steps take.
- Each step names the tubes that it uses, and a dilution's name says exactly how much weaker it is than its sample. A step has a sample's well just when it draws from that sample's own tube.
- A step has [fills](#fills) just when it's larger than the pipette's maximum. They're the ones described below, they add up to exactly its volume, and none is more than the maximum. Each row of the CSV has its own step's. The maximum changes no step's volume and no depth.

**Samples with the same tag never share a pool.** That covers tags with the same letters and digits, whatever their case, and those that [clash](#tags). A pair of sequences in capitals is divided at its plus.

**Each sample gets its share.**

- The share is in proportion to genome size × wanted depth × boost, with three exceptions. A sample that has too little to pipette gets none, one that runs out gives all that can be drawn, and one that's still too strong after three dilutions of 1:100 gives the least that it can.
- Raising one sample's boost never lowers the share that it's due, and never raises another's. Apart from rounding, no other sample puts more DNA in the pool than it did.
- The [sub-pools](#sub-pools) are just those described below, and each one's draw is its last step. Each sample goes in once, and puts exactly the same DNA in the pool as without them. The sheet never has more steps.

**Predicted depths come from the rounded volumes.**

- The sheet and the CSV have the very volumes that the prediction uses, in order, with each sample's own depth. The DNA in a dilution or a sub-pool is worked out exactly from what was mixed.
- A depth is the sample's part of the pooled DNA, times the run's usable bases, over its genome, rounded down. The depths never add up to more bases than the run gives.
- At any whole percentage up to 120, a sample reaches its wanted depth just when the yield is at least the lowest that's given for it.
- Compare counts the samples that reach their wanted depth, out of all in the pool, including any that has too little to pipette. "All are deep enough from" is exact. The verdict has just the pools with the highest count, and none if that's 0.

**The figures and two of the warnings are right.**

- The buffer is within half an increment of what the pool's concentration needs. There's none only if the pool is already too weak, or needs less than the pipette can take. The volume that's shown is the sum of what goes in, and the concentration is right to the nearest 0.01 nM.
- There's a warning just when that rounded concentration is more than 5% off. It suggests sub-pools just when they're off and would end the warning, and a larger pool just when no sample runs out.
- A sample runs out if it gives all that can be drawn, and is still short of its share. Every one that does is counted in a warning.
- "Make … µL instead" offers the most whole microliters for which each of those has its whole share, if that's at least 1, and in that pool none runs out. Beside it are that pool's volume and concentration, whether that's more than 5% off, and each sample that would be over its share.
- The steps, volume and concentration beside "Use sub-pools" are those of the other choice. It says that nothing would change just when the two recipes are the same.

**A saved pool that can be read is never lost or hidden because of another.** Each one in the stored list is either listed or kept as unreadable, and only discarding removes an unreadable one. Saving replaces at most one pool, deleting removes at most one, and bringing one back removes none.

Two rules are checked as the page runs: that stored data doesn't pool one tag twice, and that a pipette's maximum suits its minimum and increment.

## What is only tested

Everything else is only tested, including these:

- **Input.** Tests cover reading what's typed or imported, converting ng/µL, and turning an entry down. For tags, they cover dividing any other pair, reading the numbers in a kit's name, and refusing an unclear tag.
- **The sheet.** Tests check that a dilution is needed and is the mildest, that no two tubes have the same name, that a well changes no volume, depth or tick, and that the maximum changes no tick. They cover the steps' notes, how fills are written, the CSV's quoting and exporting.
- **The page.** Tests check that it draws and prints the current plan's answers, and that "Make … µL instead" makes that pool. They cover the share in percent, the bases wanted, the count of extra tubes, matching samples between pools, and the other warnings, such as the one for too little to pipette. They also cover ticks and their warning, undo and touch.
- **Saving.** Tests cover reading and writing the stored text, and check that saving or deleting picks the pool with that name.
- **Errors.** It isn't proved that no calculation stops with an error, though tests try the ends of every range.

One test follows the CSV of generated plans, with sub-pools off and on, on a plain model of the bench that knows a tube only by its name. It compares what reaches the pool, and what's left over, with what the sheet says, and adds up each step's fills. Page tests read the figures, steps and drawings back, and compare them with that CSV and with answers that were worked out separately. test/print.mjs prints sheets of up to 384 samples to PDF, on A4 and US Letter, and checks that every step is there, with the closing line last, and that no text is cut off or printed over.

## The other rules

### Shares and dilutions

- The whole run is always shared out. A boost buys a margin, and doesn't change what counts as deep enough.
- A dilution is the mildest of 1:2, 1:5, 1:10, 1:20, 1:50 and 1:100 that's enough, with up to three in a series.
- The smaller pool is offered whatever else it would spoil. The offer isn't printed.

### Tags

- A sample whose tag is taken stays in the table, out of the pool. Ticking it swaps it in.
- A tag of four or more letters, all A, C, G or T, is a sequence. A pair of indexes is divided at its plus, or failing that at its first other mark or space.
- Sequences are compared one index at a time, and only as far as the shorter index goes, so ATTACTCG+TATAGCCT clashes with ATTACTCGAT+TATAGCCTGT and with ATTACTCG. They also clash if all the letters of one are the start of the other's. Sequences that differ in just one or two letters get a warning.
- Any other tag is a kit's name. Names clash if they have the same letters and numbers in the same order. A number is a run of digits, and zeros in front of it don't count, so UDI-017 clashes with udi17. A name and a sequence are compared as two names.
- A name with a plus is a pair, divided at its first plus. Two pairs clash if both halves do, and a single name clashes with a pair whose first half it clashes with, as D701 does with D701+D501. D701+ counts as a single name.
- A tag with six of A, C, G and T in a row has to be a sequence and nothing else, so ATTACTCG+N/A and D701-ATTACTCG are refused. It can have one plus. Without that, it's one run of letters, or two of at least six each, so ATTA CTCG is refused too.

### Sub-pools

**Use sub-pools** mixes samples that need the same dilution in one tube, where each would have had its own. It starts off. Beside it are the steps, extra tubes, volume and concentration that the other choice would give.

- A sample qualifies if its whole dilution, 1:N, is from 1:2 to 1:1,000, and its own tube holds the volume that its last dilution would give the pool. Two or more with the same N make a sub-pool, and each puts that volume into it, undiluted.
- Exactly one Nth of a sub-pool goes into the pool. That draw is the smallest that the pipette can take for which the sub-pool's buffer is nothing, or also a volume that it can take.
- The sheet has the pool's buffer, then the sub-pools, smallest N first, then the other samples. In the CSV, a sub-pool's buffer and its draw have no tag or depth.
- In the drawing, the reads stay in the table's order, and the tube's parts are in the sheet's. A key under the tube names each sub-pool.

### Fills

**Maximum, µL** is the most that your pipette holds, up to 10,000 µL. It starts blank, which means that there's none. It has to be at least five times the minimum and five times the increment, and an entry in any of the three fields that would break that isn't kept. The sheet's heading gives it as it was entered.

- A larger step is done in **fills**: as many full ones as fit, and then the rest, if there's any. It's still one step, with one tick.
- If the rest would be less than the minimum, the last full fill gives up just enough to make it measurable. With a pipette that takes from 1 to 20 µL, 40.40 is "20.00 + 19.40 + 1.00".
- If the maximum isn't a multiple of the increment, a full fill is the multiple below it. With a maximum of 7.55, by 0.1, that's 7.50.
- The fills are under their step, and in the last column of the CSV. Equal ones are counted together, and each is written to two places with no commas, as in "4 × 20.00 + 8.40".

### Names, wells and warnings

- On the bench sheet, a sample goes by its tag too, as in "Rice [ATTACTCG]", if its name could mean another tube, even one that's left out of the pool. A name could mean a sub-pool if the sheet has any, and its only letters are those of "sub-pool", as in "Subpool #2".
- A sample's **well** says where its tube is, and is any text, such as B07 or P2-B07. A warning names pooled samples that have the same well, ignoring case and spaces, even if one is too scarce to pipette. Blank wells never match.
- A warning about more than five samples or pairs names four, and an import lists its first five problems. **Show all** opens either to its whole list, and it prints as it's shown.

### Ticks

- Ticks count only for the samples, volumes and tubes that they were made on, and each sheet keeps its own until they're cleared. A renamed sample is the same one. One that's added or imported again is a new one.
- When the design goes from a sheet that has ticks to one that has none, even one with no steps, the bench sheet warns, and counts the ticks of the sheet that was left. That lasts through changes and reloads, until a step is ticked, Clear ticks is confirmed, or a sheet with ticks is back.

### Undo and sliders

- The Undo and Redo buttons work on every screen, and change the design, never a tick. On the bench sheet, the undo and redo keys change nothing, and a message says to click a step to untick it.
- A slider's whole drag is one change, so a ticked sheet that it only passes doesn't count as one that was left.
- A finger sets a boost when it's lifted, by a tap or a sideways drag, and until then the figures only show what that would give. A touch that scrolls or is interrupted changes nothing. Scrolling leaves the yield under Compare alone too.

### Importing

- A list needs headings, with a unit for the concentration and the genome size. An import takes all its lines or none.
- A line has to have just as many cells as the line of headings, counting blank ones. A line with nothing in any cell is skipped.
- Numbers are kept to two places. One such as 16,000 is refused, since it could be read two ways, and so is 16.000 if it's in Mb or bp, or the list has decimal commas.
- Volumes are in µL, and none can be below 0. ng/µL is converted at 660 g/mol for a base pair. "Volume (L)", "Volume (mL)" and "ng/L" aren't known headings.
- "Index 1 (i7)" and "Index 2 (i5)" are a tag's two indexes. "In pool" takes yes, y, true or 1, and no, n, false or 0, and a blank means yes.
- The preview of a list that can be imported names each column that it ignores, unless its heading is blank. That includes ng/µL and bp where every line has nM, and Mb where every line has Gb.

### Saving

- A saved pool keeps what was entered, including its own run, and its volumes are worked out afresh. Samples are matched between pools by name and tag.
- **New pool** keeps the settings, including the choice of sub-pools and the pipette's maximum.
- Each time that the browser refuses to save a pool, or to bring one back, a message names it, and stays until it's dismissed. The pool is listed until the page is reloaded, but the design counts as not saved.
- Compare says how many saved pools can't be read, and can download their stored text or, after asking, discard them. Until then they're kept, through saves, deletions and reloads. Stored text that isn't a list of pools at all counts as one. A pool that becomes readable again is listed, with "(restored)" after its name if that's taken.
- What an earlier version saved still opens, with sub-pools off and no maximum if it had neither. If two of its tags now clash, the later sample is left out. A tag that would now be refused stays, with a warning.

## Limits

**One tag can still get into a pool twice.**

- The page can't know that a kit's name, such as UDI-017, stands for a sequence that's also in the list.
- Only its first plus divides a name, so D701 and D701-D501 can share a pool.
- A placeholder such as N/A, TBD or none passes for a tag, or for a name's second half, so D701+N/A and D701+D501 can share a pool.
- A pair of sequences with nothing between them is read as one index, and one index that's split into two runs of six or more is read as a pair. Either can hide a clash with a tag of another length, and so can a saved tag that would now be refused.
- An index isn't compared with its reverse complement, though that may be the same index as it's written for another machine.

**Volumes and depths are approximate.**

- A share is met only to within half an increment, so a coarse pipette can nearly double a sample's DNA with no warning. The depths allow for that.
- The buffer aims for the pool's concentration and lets its volume drift, and a pool can miss both. The warning goes by the concentration as it's shown, to 0.01 nM, so a very dilute pool can be far more than 5% off with no warning: 0.0151 nM passes for 0.02.
- A very weak sample's concentration is rounded a long way. One of 0.0144 nM is kept as 0.01, and so has 44% more DNA than its depth allows for.
- No dead volume is set aside, so a step can take a tube's last drop. Enter what can really be drawn.
- If a sample runs out or is too strong, a boost can raise another's depth a lot. When A and B have both run out, boosting A takes less of the rest, so B is a larger part of the pool. It went from 13× to 24× in one test.
- The machines' outputs and the suggested genome sizes are round figures, to check against your own. Depths assume that every sample is read equally well, which real ones aren't quite.

**The warnings don't cover everything.**

- A sample that was kept out by its tag stays out once the other sample is removed or given a new tag, and the warning ends. If you remove Maize from the example, only Barley's row says "Left out", and "Deep enough" says 8 of 8.
- The steps' CSV has none of the warnings, so a sample that has too little to pipette is just missing from it.
- A smaller pool doesn't help such a sample. Compare says "Not in it" of it, as it does of one that's unticked, yet counts it against the pool.
- A larger pool may be advised where it can't help, as when the samples are weaker than the pool should be.
- B7 and B07 aren't taken for the same well.
- The sheet can't tell a pooled sample from one that's left out with both the same name and the same tag.

**An import can misread a list.**

- A line that has gained one cell and lost another may be read into the wrong columns.
- A column of row numbers that's headed "Index" is taken for the tags, and the preview doesn't show a tag.

**Some work can be lost.**

- Undo doesn't outlast a reload. The warning about ticks still says to use it then, and doesn't say what changed.
- Replace all doesn't ask before it drops unsaved samples. If it's done in another tab, a bench sheet with no ticks changes with no message.
- Save pool offers the design's own name, and a pool that it replaces can't be brought back.
- Deleting a pool doesn't ask, and "Bring it back" goes after about ten seconds. Undo changes the design instead.
- If the browser refuses a delete or a discard, there's only Stet's own notice, which shows once.
- A design whose stored text can't be read gives way to the example, and can't be downloaded as a saved pool can.
- In a sorted table of several pages, an edit can move its row to another page, and what's typed next goes nowhere.

**It has been tried mostly in Chromium.** Stet's pages are experimental. Printing is tested only in Chromium, and touch only in its emulation, and not on a real phone. test/print.mjs starts Chromium without its sandbox.

## The code

    stet test           # runs the tests, some of them in Chromium
    stet test --scripts # also runs test/print.mjs, which needs node and Chromium
    stet prove          # proves the claims
    stet release        # writes the site to site/dist

The program is in site/src:

- rules/ has the arithmetic and its claims, and rules/proofs/ has their lemmas.
- text/ reads lists of samples, and lays out the bench sheet and its CSV. The functions that their claims are written in are in text/specs/.
- state/ has the design, the ticks and the saved pools, and views/ draws them.
- A subject's tests are beside its code. Those that cross several files are in views/sub_pools.tests, views/maximum.tests and state/stored_designs.tests. The steps that page tests share are in driving.tests.

The page uses Stet's look, data_table, dialog, toasts, tabs, tooltips, shortcuts, combobox, uploads, icons and undo. It does without four parts:

- The table of samples isn't data_table's grid, since it has sliders and checkboxes that should work at a touch, with no cell cursor.
- Nor does it use data_table's cards, since it has a tighter layout of its own for tablets and phones. It can't be sorted there.
- The bench sheet isn't a data_table, since it's a list whose order mustn't change.
- Compare doesn't use diff_view, which compares two texts, and not several pools' numbers.
