# Reviews

The bugs in both reviews below have been fixed, and their questions settled. NOTES.md and README.md say what holds today.

## 2027-01-08, at 3e8d307

### What was tried
- On the built server, four volunteers gave 4,780 answers to the starter set and 30 awkward words, such as *ŵyr*, *Y Bala* and *e-bost*. Every mark, square and square's list matched a separate model, and no follow-up changed both halves.
- Visitors, volunteers and editors called exports above their rank. Eight callers gave one answer at once, and the server was restarted and killed. Nothing leaked, was doubled or was lost.
- With 25,000 rounds of three slips for one volunteer, her queries took at most 0.14 s, although they load her whole history. That's where the day's 100,000 saves ran out. A vocabulary of 5,000 words was quick too.
- In scenes: a list that's open while its answers age out or the network is down, two tabs on one question, a lost reply, a team of 27, the editor's forms, and a trigger that's removed and entered again. Phone screens were tried in Chromium, and not on a real phone.

### Bugs

**1. On a phone, one trigger with long English hides every square of the grid.**
- Input: the course is soft *dy (your)*, *ci* and *pen*. The editor adds *yn*, "Soft, but not ll or rh", with the English "linking word, used before an adjective or a noun". That's 48 characters, and the form allows 60. Nia answers phrases with both triggers, and opens My grid in a window 390 pixels wide.
- Right answer: she can see her squares, scrolling sideways if need be, and touch one to open it. SPEC.md says that she sees a grid, and the ticket that a square opens by touch, on a phone too.
- What it did: the Trigger column filled the whole width, and stayed there when the grid was scrolled. No square or letter could be seen in any row, *dy*'s included, and a touch on *dy* and c landed on the Trigger column. The Team screen's grid showed no squares either. The editor can't put it right: this was so even after she had shortened the English and removed the trigger, since its old row stays under "All time" for good.
- Shorter English does it in part. With "is/are, before an adjective or a noun" as a weak spot, there was room for only one column at a time.

**2. One trigger can count as two, so that a type is called weak.** This takes an unusual run of edits.
- Input: the course is soft *dy (your)*, *ci* and *pen*. Nia leaves both phrases of a round unchanged. The editor rewrites the English as "your, informal", removes the trigger, and enters it again as soft *dy (your, informal)*. Nia leaves both unchanged again.
- Right answer: no type is weak, and the headline names the trigger. NOTES.md says that someone who slips only after one trigger is never told that a type is weak, and that neither rewriting a trigger nor entering it again as it was makes it a second one.
- What it did: the headline was "It's the soft mutation", and her weak spots listed the soft mutation. Without the rewriting, it rightly blamed *dy*.

### For the owner to decide
- **Should a trigger that's removed and entered again get its history back?** Nia is weak at *dy (your)*, and the editor removes it and enters it again exactly as it was. Her weak spot goes, though she has got nothing right. After her next round the grid has two rows that are both called "dy (your)", with her answers split between them. Rewriting a trigger and changing it back resumes both the row and the weak spot.
- **Should an editor see the right answer to a round that was left unfinished?** This is the open question in NOTES.md, and the wait may have no end. If Nia slips and never comes back, or is disabled, the editor's list goes on holding that answer back.
- **Should the starter set's *y* and *a* be respelt before a w that's a vowel?** If the editor adds *ŵyres*, the drill shows *y ŵyres* and *a ŵyres*, where Welsh has *yr* and *ac*. It does give *yr ŵyl* for *gŵyl*. README.md warns only about words whose first letter is dropped.
- **Should loading the starter set tick "This word never mutates"?** If the editor has already entered the feminine *gêm* without it, the word stays unticked, though the set's own *gêm* never mutates. NOTES.md says that such a word "keeps its details, and gains the set's exceptions", and the form has that box under Exceptions.
- **On a small phone, should the headline stay in view as well as "Next phrase"?** At 360 by 640, after three slips, scrolling to the button left "It's the soft mutation" almost wholly under the top bar. She has to scroll back to read the cause.

## 2027-01-08, a second review, at f594fec

The code hasn't changed since the review above, so its two bugs still stand.

### What was tried
All but the expired invitation was on the built server, with Chromium for the screens.
- Accounts: inviting someone twice, above the editor's rank, or after she was disabled or her invitation had expired. Also old links, a mail relay that was down, an editor demoted with Team open, and two volunteers sharing a browser. Nothing leaked, and no mark went to the wrong person.
- Two editors on one trigger or word, changing the same field, different rows or the pattern, or removing it. No save undid the other's without asking.
- Double clicks, an answer given offline, and words entered quickly on a slow link. Nothing was doubled or lost.
- About 2,400 marks saved by the first version (be420b6), opened by this one. The grids were the same, and waiting rounds carried on. With its journal cut in half, the server refused to start, and said why.
- Seven made-up learners played 1,500 rounds each of the starter set. With 150 triggers and 5,000 words, a round started in at most 0.12 s.
- The editor's screens and the drill at 360 or 390 pixels, though not on a real phone.

### Bugs

**1. A slip on a very long word pushes the round's result off the screen.** This is only layout, and the mark is right. A word of 20 letters was fine.
- Input: the course is soft *o (from)* before places, *Bangor*, and *Llanfairpwllgwyngyllgogerychwyrndrobwllllantysiliogogogoch*. That's 58 characters, and the form allows 60. Nia is asked the long name first, presses "No change", and then gets *Fangor* right.
- Right answer: she sees "It's the letter ll", the finished phrase and what she wrote, as she does for *Llanfairpwllgwyngyll*. SPEC.md says that the follow-up reveals the cause.
- What it did: the slip's line was 1,000 pixels tall, with what she wrote running down outside the card, a letter or two at a time. At 390 by 800 she saw a blank space and then "o Fangor, Right". The headline and her slip were both out of sight, and the page had grown to 734 pixels wide, which put Triggers and Vocabulary off the edge of the menu. At 1200 by 800 the headline was out of sight too. Such a slip also stretches its card under Latest slips, and widens My grid on a phone.

### For the owner to decide
- **Should a weak spot clear on phrases that don't test her mistake?** One learner's only fault was softening ll and rh after *y* and *mor*, as in *y law*. She was told "It's the letter ll" or rh, and each of the six times it cleared on phrases such as *dy law*, which she had never missed. She never once got *y llaw* right. That follows NOTES.md, which guards only a missed mutation in this way, and not one that she shouldn't have made.
- **Should one round be enough to make a letter weak?** README.md names this gap. A learner who slipped only after *dy*, half the time, had a letter blamed 49 times and *dy* 74 times. All nine soft letters were listed as weak at some point, though she never missed one after any other trigger.
- **Should a trigger keep its exceptions when it's rewritten as another word?** In the starter set, the editor changes *tair (three)* to soft *dwy (two)*. It gets a new row in the grid, but the drill now wants *dwy blynedd*, and *flwyddyn* is a slip for good. The trigger's form doesn't list its exceptions, and its Examples didn't show this one.
- **Should the starter set accept *fy ngêm*?** It wants *fy gêm*, and marks *ngêm* as a slip. As far as I know, *gêm* resists only the soft mutation. I had no grammar to check that in, so ask a Welsh speaker.
- **Should an answer of only spaces earn a slip?** The form won't send an empty answer, but a space and Enter is saved for good as "you didn't know". Pressing Space twice on "Next phrase" leaves such a space in the box.
