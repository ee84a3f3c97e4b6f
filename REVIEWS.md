# Reviews

## 2027-01-09, of commit 5647f36

I drove the page in Chromium, and found two bugs. Settings are the first visit's unless they're given.

**What I tried.** I followed the downloaded CSV of 300 random plans, a third of them at the ends of the ranges, on a separate model with exact fractions. Every volume, fill and depth agreed, no tube was overdrawn, and nothing panicked. I also tried some 40 odd imports, tags written in different ways, odd numbers in the fields, two tabs, deleting and bringing back a pool, stored text that's cut short, full storage, ticks after edits and reloads, print, a phone, and 4,000 samples (under 3 s for each action).

### Bugs

**1. An import reads a number with a comma as two cells, if the line's last cell is blank.** Paste this under Import, and choose Replace all:

    Sample,Tag,nM,Volume,Genome (Mb),Depth,Well
    Rice,UDI-1,18.7,30,390,30,A01
    Maize,UDI-2,12.6,40,2,300,5,

- Right answer: line 3 is refused. README.md says that a number such as 16,000 is, and the line has eight cells under seven headings. It is refused if 2,300 is in quotes, or if the list has no Well column. Written as 2300, Maize gets 49.5% of the reads.
- What it did: it said "Found 2 samples", described only Rice, and took Maize as a genome of 2 Mb that wants 300×, in well "5". Maize gets 4.7% of the reads, with no warning, and "Deep enough" says 2 of 2. Its real genome would be read about 2×, and not the 5× that's wanted.
- A decimal comma does the same. Under the headings `Sample,Tag,nM,Volume,Genome (Mb),Depth,Note`, the line `Oat,U1,12,5,20,400,10,` is taken as 5 µL at 12 nM, for 400× of 20 Mb.

**2. A very dilute pool can be 24% too weak, with no warning.** For n from 1 to 96, import "Line n" with the tag UDI-n, and 20 µL at 10 + (n mod 31) nM, wanting 2× of 100 Mb. Set the pool's concentration to 0.02 nM, which is 20 pM, and leave its volume at 100 µL.

- Right answer: a warning. README.md says that if the concentration is more than 5% off, the page says so, and the sheet's own steps make 0.0151 nM.
- What it did: there's no warning, and the sheet ends "The pool is 131.80 µL at 0.02 nM." At 110 and 120 µL, the pool is 14% and 8% too weak, also with none. At 1 nM or more, such a miss is too small to matter.

### For the owner to decide

I saw each of these. Most are limits that README.md names, but each could hurt a user.

1. **One tag can still be in a pool twice, with no warning.** These are pooled together: D701 and D701-D501; D701+D501 and D701 with "N/A" under an import's i5; and ATTACT CGATAT and ATTACTCG+TATAGCCT. A kit's name is also never checked against a sequence.
2. **A column of row numbers that's headed "Index" is taken for the tags.** If the real tags are under a heading that the import doesn't know, such as "Sequence", two samples with ATTACTCG are pooled as tags 1 and 2. The preview doesn't show a tag. Other unknown headings are ignored without a word too, so a sample with "no" under "Pooled" is pooled.
3. **Mending a clash from the other side leaves a sample out, and ends the warning.** The example says that Barley is kept out, and to "change the tag". Change Maize's to GGCTATGA, or remove Maize. Barley stays out, every sample counts as deep enough, and the bench sheet doesn't mention it. Only its row says "Left out".
4. **A coarse pipette can nearly double a sample's DNA, with no warning.** With an increment of 1 µL, two samples that want equal shares, at 380 and 10 nM, get 65.5% and 34.5%. The first needs 0.53 µL, which is rounded to 1 and not diluted. The depths shown are right.
5. **Boosting a sample that has run out deepens another that has,** though SPEC.md says that the rest thin. Take three samples at 10 nM that want 10× of 1,000 Mb, and have 2, 2 and 50 µL. Boosting the first to 400% takes the second from 11.79× to 19.06×.
6. **A step can take a tube's last drop,** such as 5.00 µL of 5, and the depth counts on all of it.
7. **A larger pool is advised where it can't help.** Two samples at 2 nM, with 500 µL each, can never make 4 nM. The warning blames dilutions, of which there are none, and says "A larger pool needs fewer dilutions."
8. **B7 and B07 get no warning** that they're the same well.
9. **After a reload, the advice on getting ticks back can't be followed.** Tick three steps, retype a tag in small letters, and reload. The sheet shows no ticks and says to use Undo, which is disabled, and it doesn't say what changed.
10. **Some saved work can't be got back from the page.** Save pool offers the design's own name, so Enter replaces that pool, and Undo doesn't bring it back. The dialog does warn. A design whose stored text is cut short gives way to the example, and unlike a saved pool it can't be downloaded.

## 2027-01-09, a second review, of commit a58a431

I drove the page in Chromium 156, looked where the first review hadn't, and found four more bugs. No code has changed since that review, so its two are still open. Settings are the first visit's unless they're given. "A plate of 96" is, for n from 1 to 96, "Line n" with the tag UDI-n, and 20 µL at 10 + (n mod 31) nM, wanting 2× of 100 Mb. Other sizes go the same way.

**What I tried.** I printed sheets of up to 36 pages to PDF, swiped on an emulated phone, filled the storage by saving pools, and moved between ticked sheets. That found the bugs. After each of 1,444 random edits, imports, saves, ticks and undos, the screen matched a freshly loaded tab, and nothing panicked. What two earlier builds had saved opened with the same steps, depths and ticks. With 200 saved pools of 96 samples, or 14 of 1,536, each action took 2 s or less. I also tried double clicks, the undo key inside a field, editing a sorted or searched table, printing in dark mode, and some 25 more odd imports.

### Bugs

**1. On a printed sheet of several pages, the closing line is printed over the steps.** Import a plate of 96, open the bench sheet, and print it to PDF on A4.

- Right answer: every step can be read, and "Mix well. The pool is 135.10 µL at 2.95 nM." comes after the last one, as it does on screen.
- What it did: on page 9, that line and its heavy rule come straight after Line 93. Its figures are printed across Line 94's volumes, 8.00 and 2.00 µL. So the sheet seems to end with nine steps, for three samples, still to do.
- All five sheets of several pages that I printed had the fault. With 384 samples, Line 374's 38.00 µL is struck through, its 2.00 µL can't be read, and ten more samples follow. With the plate of 96 and sub-pools on, on US Letter, the rule strikes out Line 91's step, which makes it look done. "Mix well" then comes before Sub-pool 2's draw, which has 57 of the samples. With 24 samples, the rule runs through the last step. The example, which fits one page, prints well.

**2. On a phone, scrolling the table of samples can change a boost.** Open the example on a touch screen that's 390 pixels wide. Put a finger near the right end of Rice's slider, and swipe straight up to scroll. I used Chromium's touch emulation, and not a real phone.

- Right answer: the page scrolls, and the design stays as it was. Every sample's card has a slider on its right side, where a thumb scrolls.
- What it did: the page scrolled 300 pixels, and Rice's boost went from 100% to 250%. Its share went from 14.9% to 30.4%, and Maize's depth from 6.38× to 5.30×. Nothing says so, the slider has moved away with the page, and the change is still there after a reload. From near the left end, the boost goes to 35%, and Rice gets 14.65× of the 30× that it wants. A plain slider on an empty page moves in the same way.

**3. Once the notice about a refused save is dismissed, the next pool is lost with no message.** Import a plate of 384, and save it under new names until the storage is full. The 81st save says "Your changes couldn't be saved on this device." Click Dismiss, change Line 1's concentration to 50, and save the pool as "Next".

- Right answer: the page says that this save failed too. It's a new request, for other work.
- What it did: the dialog said "It's kept in this browser" and closed, with no notice or message. Compare lists "Next" among the saved pools, and after a reload it's gone. The only hints are a missing "Saved" message, the button's icon, and a second lane in Compare that's marked "Not saved". New pool does still ask before it drops the design.

**4. The warning that a ticked sheet has changed can be missing, or count another sheet's ticks.** In the example, tick three steps, and set Rice's concentration to 30. The sheet warns, rightly. Click Clear ticks and confirm, and then click Undo, which brings back the first sheet with its three ticks. Now set Rice's concentration to 40.

- Right answer: "The sheet has changed since you ticked 3 steps", as it said the first time. The technician is partway through a pool whose volumes have just changed.
- What it did: it shows the new volumes and "0 of 16 steps done", with no warning.
- For the wrong count, save the example as May, and tick three steps. Open "Wheat waits", and tick nine. Open May, which shows its three, and set Rice to 30. The page says "since you ticked 9 steps". If the nine were cleared first, it says nothing.

### For the owner to decide

I saw each of these, and none is in the first review's list.

1. **A line that's short of a cell is imported with its numbers in the wrong columns.** Under `Sample,Tag,nM,Volume,Genome (Mb),Depth,Boost,Well`, the line `Rye,U2,10,740,10,100` lacks its volume. It's taken as 740 µL, for 100× of 10 Mb. The preview describes only the first sample, so it doesn't show this.
2. **A placeholder passes for a tag.** Three samples with the tags N/A, TBD and none are pooled with no warning. So are ATTACTCG+TATAGCCT and ATTACTCG+AGGCTATA, whose second indexes are reverse complements, and so may be one index as it's written for two machines.
3. **The steps' CSV has none of the warnings.** Give Rice 0.5 µL, which is too little to pipette. The screen says so, but the CSV just has no Rice. Compare says "Not in it" of Rice, as of a sample that was unticked, yet counts it in "8 of 9".
4. **Replace all doesn't ask before it drops unsaved samples,** though New pool and Open do. After a reload, Undo can't bring them back. If it's done in a second tab, a bench sheet with no ticks in the first tab changes to the new samples, under the same title and with no message.
5. **Undo after deleting a pool changes the design instead.** Set Rice to 50 nM, delete a pool under Compare, and press Ctrl+Z. The pool stays deleted, and Rice goes back to 18.7 nM with no message. Deleting doesn't ask, and "Bring it back" goes after about 10 s.
6. **A library that was made again can't be told from the first.** With Oat, U1 at 10 nM in the pool, and Oat, U1 at 40 nM kept out, the step says "20.00 µL Oat [U1] into pool" under a warning that Oat is kept out. The wrong tube would give four times the DNA. README.md names this gap.
7. **A very weak sample's concentration is rounded a long way.** An imported 0.004 ng/µL at 420 bp is 0.0144 nM, and is kept as 0.01, so the sample has 44% more DNA than its depth allows for.
8. **In a sorted table of several pages, a row can leave while it's being edited.** Sort a plate of 96 by concentration, change Line 1's to 39, and press Tab. The row goes to another page, and the volume that's typed next goes nowhere.
