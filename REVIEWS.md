# Reviews

## 2027-01-09, at 5e730ef

One bug, which loses an edit. I found no wrong price, loss or verdict.

### What I tried

All of it was on the built page, in Chromium.

- 300 random shows, against a brute-force model written for this review, with ticks, limits, ties, minimum spends, prices from cents to a million, and shows that pass midnight. The findings, the Products tab, the phone and 1,380 uses of "Show on phone" all agreed with it.
- Odd amounts and names, double clicks, shortcuts in an open form, keys during a drag, sorting, reordering the kinds, and windows from 390 to 1,400 pixels wide.
- Replacing a show and getting it back. Files that were cut short, empty, doubled, opened twice, or from before limits and ticks. Full storage, which the page reports.
- Two tabs, with one frozen, left and brought back, or busy.
- Shows at every limit. The slowest edit took 1.7 s.

### Bug: a busy tab erases an edit that another tab has saved

**Input.** A show of 360 minutes from 20:00, in which all kinds combine. It has 20 products, listed at $200 to $219, each costing $150, with a limit of 10 and a segment all night. It has 24 coupons, C0 to C23. Coupon i takes $3 + i off, drops from minute 2i until minute 300 + 2i, and is valid for 5 minutes. Their kinds go brand, shop, platform, fan club in turn, and the platform's are ticked.

Open it in two windows. In the first, focus C0 and press the right arrow ten times, four times a second. Two seconds later, while that window is still catching up, focus C1 in the second and press the right arrow once.

**Right answer.** C0 starts at 20:10 and C1 at 20:03, or else the page says that an edit was lost. README.md says that two tabs share the show, and that it's saved at each edit.

**What it did.** C1's move was saved, and then overwritten. Both windows ended with C0 at 20:10 and C1 back at 20:02, with no message, and the second's Undo was disabled. That happened in three runs of three. It didn't happen with one press in the first window, or in a quicker show of 12 products and 12 coupons.

### For the owner to decide

README.md names or allows each of these. I tried them, and they could hurt.

1. **A basket can lose money while the top says "0 prices below cost".** Take a Mug and a Cup, each listed at $20 and costing $12, and "$20 off, min. spend $40". Together they'd sell for $20 and cost $24. The page says "No viewer can pay less than an order costs you.", under its note that baskets aren't checked.
2. **Two tabs can make a discount that nobody typed.** In the sample, type 8 as Welcome's "Amount off". Save it as 20% off in another tab, and then save the first form. It becomes 8% off. The form's label changes, but nothing draws the eye to it.
3. **A crash loses the latest edit.** One made a second before the browser was killed was gone, with no message. One made ten seconds before was kept.
4. **A saved show that can't be read is out of reach.** The page offers no download of it, and the warning goes at the next edit.
5. **Escape closes a form and loses the typing,** without asking.
6. **A caption that's cut short hides "paid back",** and the tooltip doesn't have it. In a two-hour show, with a drop every ten minutes that's valid for five, ticked and unticked coupons all read "Platform…". A wrong tick hides losses, and there it shows only in the form.
7. **Key presses pile up in a large show,** since each takes a whole edit's time. With two windows open on the slowest show, 20 quick presses of an arrow took about 45 s to finish.
8. **A flash that runs only while its product isn't on sale does nothing, and isn't marked.**

## 2027-01-09, second review, at 232d5de

Two small bugs, both in how a right answer is drawn. I saw no wrong price or verdict, and no panic. The code is as it was at the first review, so its bug is still open.

### What I tried

It was all on the built page, in Chromium. I read the search, and didn't compare it with a model again.

- About 3,000 random steps by mouse and keys: drags, every form, deletes, settings, Undo and Redo. After each, I compared the saved show with one worked out separately. They agreed, apart from one drag that ended a minute short because the window's scrollbar came and went. 405 times, the timeline, charts and findings matched those of a fresh load.
- Touch, at two widths: a tap, a swipe, a held drag, a canceled one and two fingers.
- A flicked drag, a lost mouse-up, and a drag during playback. Clicks on the charts, a held Delete, shortcuts after the focus is lost, and saving twice in a slow show.
- 19 files edited by hand, with extreme ids, odd numbers, repeated keys, deep nesting and markup. Downloads with odd titles, opened again. Blocked storage, which the page reports.
- A form left open while another tab deletes its product, moves the start or replaces the show.
- Long names, Arabic and Hebrew names, short windows and high contrast.
- A largest show with 1,181 losses and false claims. An edit took 2.5 s, and playback kept time.

### Bug 1: a chart prints one price over another

**Input.** In the sample, set Welcome's "Valid for" to 27. The Headphones are then $71.40 at 20:32, and $75.65 from 20:33.

**Right answer.** Each price that the chart prints can be read, above all the night's lowest, which is what the page is for.

**What it did.** It printed "$75.65" on top of "$71.40", so that neither could be read. The two overlapped in windows 1,000, 1,280, 1,400 and 1,920 pixels wide. The row's label and the findings were right.

### Bug 2: an Arabic or Hebrew name scrambles the numbers after it

**Input.** In the sample, rename the Early bird coupon to `خصم مبكر`, and the Headphones to `سماعات`.

**Right answer.** The coupon's caption has its name and then "15% off", and the first loss is headed 20:32–20:36, as with any other name. The forms accept these names.

**What it did.** From left to right, the caption read "15 · NAME% off", and the loss was headed "20:36–20:32 NAME". With Hebrew names, Welcome's caption read "$5 · NAME off", and the Espresso Maker's loss "21:15–21:08".

### For the owner to decide

These go on from the first list. README.md allows the first three.

9. **A product that another tab deleted comes back without its clips, and they're gone for good.** Open the Headphones' form, delete them in a second tab, and save the form. They're "never on sale", their five clips and two losses are gone, and Undo brings those back in neither tab. The second tab still says "Undo brings them back."
10. **One key press in another tab makes a replaced show unrecoverable.** Load the sample over your own show, and move a clip in a second tab. No copy of yours is left. The question before replacing warns of this, but offers no download.
11. **Moving the start in another tab can stretch a clip.** Type 20:30 as Early bird's "Until", start the show at 19:30 in a second tab, and save the form. The drop runs 19:42–20:30, which is 48 minutes where 18 were meant.
12. **A form's refusal can be out of sight.** In a window 600 pixels high, type 12.5 as Early bird's "Percent off" and press Enter. Nothing seems to happen, as the message is below the part of the form that shows.
13. **After "Show on phone", a new clip starts with that finding's product.** Play back the Headphones' loss, and double-click the Gifts track during the Sneakers' segment. The form offers the Headphones. If that's missed, the gift's cost goes to the wrong product.
14. **A misspelled field in a file is ignored without a word.** With Big spender's `min_spend` written as `minspend`, the sample opens with no minimum on it, and 10 losses in place of 3.
15. **In high-contrast mode, the timeline loses its marks.** The playhead's line and the losses' shading vanish, a coupon's drop looks like the time that it stays valid, and false claims look like true ones. The findings can still be read.
