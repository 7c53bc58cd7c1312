# Reviews

## 2027-01-09, at 5e730ef

One bug, which loses an edit. I found no wrong price, loss or verdict.

### What I tried

All of it was on the built page, in Chromium.

- 300 random shows, against a brute-force model written for this review, with ticks, limits, ties, minimum spends, prices from cents to a million, and shows that pass midnight. The findings, the Products tab, the phone and 1,380 uses of "Show on phone" all agreed with it.
- Odd amounts and names, double clicks, shortcuts in an open form, keys during a drag, sorting, reordering the kinds, and windows from 390 to 1,400 pixels wide.
- Replacing a show and getting it back. Files that were cut short, empty, doubled, opened twice, or from before limits and ticks. Full storage, which the page reports.
- Two tabs, with one frozen, left and brought back, or busy.
- Shows at every limit. The slowest edit took 1.7 s.

### Bug: a busy tab erases an edit that another tab has saved

**Input.** A show of 360 minutes from 20:00, in which all kinds combine. It has 20 products, listed at $200 to $219, each costing $150, with a limit of 10 and a segment all night. It has 24 coupons, C0 to C23. Coupon i takes $3 + i off, drops from minute 2i until minute 300 + 2i, and is valid for 5 minutes. Their kinds go brand, shop, platform, fan club in turn, and the platform's are ticked.

Open it in two windows. In the first, focus C0 and press the right arrow ten times, four times a second. Two seconds later, while that window is still catching up, focus C1 in the second and press the right arrow once.

**Right answer.** C0 starts at 20:10 and C1 at 20:03, or else the page says that an edit was lost. README.md says that two tabs share the show, and that it's saved at each edit.

**What it did.** C1's move was saved, and then overwritten. Both windows ended with C0 at 20:10 and C1 back at 20:02, with no message, and the second's Undo was disabled. That happened in three runs of three. It didn't happen with one press in the first window, or in a quicker show of 12 products and 12 coupons.

### For the owner to decide

README.md names or allows each of these. I tried them, and they could hurt.

1. **A basket can lose money while the top says "0 prices below cost".** Take a Mug and a Cup, each listed at $20 and costing $12, and "$20 off, min. spend $40". Together they'd sell for $20 and cost $24. The page says "No viewer can pay less than an order costs you.", under its note that baskets aren't checked.
2. **Two tabs can make a discount that nobody typed.** In the sample, type 8 as Welcome's "Amount off". Save it as 20% off in another tab, and then save the first form. It becomes 8% off. The form's label changes, but nothing draws the eye to it.
3. **A crash loses the latest edit.** One made a second before the browser was killed was gone, with no message. One made ten seconds before was kept.
4. **A saved show that can't be read is out of reach.** The page offers no download of it, and the warning goes at the next edit.
5. **Escape closes a form and loses the typing,** without asking.
6. **A caption that's cut short hides "paid back",** and the tooltip doesn't have it. In a two-hour show, with a drop every ten minutes that's valid for five, ticked and unticked coupons all read "Platform…". A wrong tick hides losses, and there it shows only in the form.
7. **Key presses pile up in a large show,** since each takes a whole edit's time. With two windows open on the slowest show, 20 quick presses of an arrow took about 45 s to finish.
8. **A flash that runs only while its product isn't on sale does nothing, and isn't marked.**
