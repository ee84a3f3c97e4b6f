# Reviews

## 2027-01-09, of commit 5647f36

I drove the page in Chromium, and found two bugs. Settings are the first visit's unless they're given.

**What I tried.** I followed the downloaded CSV of 300 random plans, a third of them at the ends of the ranges, on a separate model with exact fractions. Every volume, fill and depth agreed, no tube was overdrawn, and nothing panicked. I also tried some 40 odd imports, tags written in different ways, odd numbers in the fields, two tabs, deleting and bringing back a pool, stored text that's cut short, full storage, ticks after edits and reloads, print, a phone, and 4,000 samples (under 3 s for each action).

### Bugs

**1. An import reads a number with a comma as two cells, if the line's last cell is blank.** Paste this under Import, and choose Replace all:

    Sample,Tag,nM,Volume,Genome (Mb),Depth,Well
    Rice,UDI-1,18.7,30,390,30,A01
    Maize,UDI-2,12.6,40,2,300,5,

- Right answer: line 3 is refused. README.md says that a number such as 16,000 is, and the line has eight cells under seven headings. It is refused if 2,300 is in quotes, or if the list has no Well column. Written as 2300, Maize gets 49.5% of the reads.
- What it did: it said "Found 2 samples", described only Rice, and took Maize as a genome of 2 Mb that wants 300×, in well "5". Maize gets 4.7% of the reads, with no warning, and "Deep enough" says 2 of 2. Its real genome would be read about 2×, and not the 5× that's wanted.
- A decimal comma does the same. Under the headings `Sample,Tag,nM,Volume,Genome (Mb),Depth,Note`, the line `Oat,U1,12,5,20,400,10,` is taken as 5 µL at 12 nM, for 400× of 20 Mb.

**2. A very dilute pool can be 24% too weak, with no warning.** For n from 1 to 96, import "Line n" with the tag UDI-n, and 20 µL at 10 + (n mod 31) nM, wanting 2× of 100 Mb. Set the pool's concentration to 0.02 nM, which is 20 pM, and leave its volume at 100 µL.

- Right answer: a warning. README.md says that if the concentration is more than 5% off, the page says so, and the sheet's own steps make 0.0151 nM.
- What it did: there's no warning, and the sheet ends "The pool is 131.80 µL at 0.02 nM." At 110 and 120 µL, the pool is 14% and 8% too weak, also with none. At 1 nM or more, such a miss is too small to matter.

### For the owner to decide

I saw each of these. Most are limits that README.md names, but each could hurt a user.

1. **One tag can still be in a pool twice, with no warning.** These are pooled together: D701 and D701-D501; D701+D501 and D701 with "N/A" under an import's i5; and ATTACT CGATAT and ATTACTCG+TATAGCCT. A kit's name is also never checked against a sequence.
2. **A column of row numbers that's headed "Index" is taken for the tags.** If the real tags are under a heading that the import doesn't know, such as "Sequence", two samples with ATTACTCG are pooled as tags 1 and 2. The preview doesn't show a tag. Other unknown headings are ignored without a word too, so a sample with "no" under "Pooled" is pooled.
3. **Mending a clash from the other side leaves a sample out, and ends the warning.** The example says that Barley is kept out, and to "change the tag". Change Maize's to GGCTATGA, or remove Maize. Barley stays out, every sample counts as deep enough, and the bench sheet doesn't mention it. Only its row says "Left out".
4. **A coarse pipette can nearly double a sample's DNA, with no warning.** With an increment of 1 µL, two samples that want equal shares, at 380 and 10 nM, get 65.5% and 34.5%. The first needs 0.53 µL, which is rounded to 1 and not diluted. The depths shown are right.
5. **Boosting a sample that has run out deepens another that has,** though SPEC.md says that the rest thin. Take three samples at 10 nM that want 10× of 1,000 Mb, and have 2, 2 and 50 µL. Boosting the first to 400% takes the second from 11.79× to 19.06×.
6. **A step can take a tube's last drop,** such as 5.00 µL of 5, and the depth counts on all of it.
7. **A larger pool is advised where it can't help.** Two samples at 2 nM, with 500 µL each, can never make 4 nM. The warning blames dilutions, of which there are none, and says "A larger pool needs fewer dilutions."
8. **B7 and B07 get no warning** that they're the same well.
9. **After a reload, the advice on getting ticks back can't be followed.** Tick three steps, retype a tag in small letters, and reload. The sheet shows no ticks and says to use Undo, which is disabled, and it doesn't say what changed.
10. **Some saved work can't be got back from the page.** Save pool offers the design's own name, so Enter replaces that pool, and Undo doesn't bring it back. The dialog does warn. A design whose stored text is cut short gives way to the example, and unlike a saved pool it can't be downloaded.
