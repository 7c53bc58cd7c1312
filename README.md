# Live Sale Offer Timeline

A rehearsal timeline for a shopping stream. Lay out the show's segments, flash prices, coupon drops, gifts and the host's claims of "tonight's lowest price". The page finds the least that a viewer could pay by collecting coupons early and spending them later, and lists every price below cost and every false claim.

It's written in Stet, whose pages are experimental. There's no server, and the show is saved in the browser.

    stet run --watch    # serves it at http://127.0.0.1:8080, and needs Node 22.15 or later
    stet test           # runs the tests, most of the page's in Chromium
    stet prove          # proves the claims
    stet release        # writes the site to site/dist

## Using it

- **Plan.** Drag a clip to move it, drag its edge to resize it, and click it to edit it. A track's **+** adds one at the playhead, and a double click adds one where it lands. It starts with the product that "Follow the host" gives in that minute, whichever the phone shows, and a coupon starts with "Any product". The tabs under the timeline have the products, and the order and pairing of coupons.
- **Amounts** are typed as digits with up to two decimals, as in 1250 or 19.99. Both 1,250 and 1.250 are refused.
- **Read.** A caption that's too long for its clip runs on into the empty row after it, or else starts before it. It never covers another clip or caption, or passes an end of the show, so it's cut short if there's no room. Of two that need the same gap, the earlier gets it, and one that can't be whole still uses the free room after its clip. Only a clip's bar takes clicks, so the part of a caption outside it counts as empty track.
- **A name or a title** in Arabic or Hebrew reads right to left, and what's around it keeps the order that it has with an English one. Nothing is added to it when it's saved, downloaded or copied with the findings.
- **Rehearse.** Slide the white flag through the show, and the blue one to when the viewer joins. The phone shows her cheapest checkout, and why each of her coupons is or isn't in it.
- **How many** is on the phone when its product's limit is over 1. A chosen number stays as the playhead moves or the product changes, and counts as the limit where it's over it. It isn't saved, and goes back to "Cheapest" when the show is replaced.
- **Check.** A loss or a claim comes with when to join, what to claim and when to buy. **Show on phone** plays it back, and chooses its number under **How many** if the product has that. If a loss's order has other coupons than her cheapest, the phone shows the loss's, with a note under it, until the playhead, the viewer, the product, the number or the show changes.
- **Paid back to me** is a box in a coupon's form. A ticked coupon's caption ends in "paid back". What an order gets back is in its loss's sentence and under the phone, when it's over zero. If there's a tick and no loss, the Findings tab says that what's paid back was counted.
- The **Show** menu has the settings, an empty show, a download, and the findings as text. **?** lists the keys.
- **Undo** goes back through every edit since the page was loaded, or since another tab's last edit.
- **Saving** happens at each edit. If the saved show can't be read, the page says so and opens the sample.
- **Two tabs** share the show. An open form takes the other tab's changes in each field that hasn't been changed here. "Discount", its number and "Most off" count as one field. Saving a form for something that the other tab deleted brings it back.
- **Edits at the same time** in two tabs are both kept if they're to different things, or to different fields of one. They can't both be kept if they move the same clip, give one field two values, change what the other deletes, or together make a show that would be refused. One of them is then dropped whole, and its tab says "Another tab saved at the same time, and a change made here was lost." until that's closed, even after a reload.

The sample has three prices below cost and two false claims. To mend three of the five, drag the Early bird coupon eight minutes earlier.

## The rules of a sale

The brief left most of these open, so they're this page's choices.

- Time is in whole minutes. A clip from 20:10 until 20:15 doesn't include 20:15.
- An order is for one product, from one item up to its "Limit per order", all at that minute's list or flash price. A limit is a whole number from 1 to 10, and is 1 for a new product and in a show that was saved without one.
- An order that's over the limit, or mixes products, could reach a minimum spend and cost less for each item. So whenever a coupon has a minimum spend above zero, the Findings tab begins with a note that says so, and the copied findings have it under their title.
- A product is on sale during its segment, and to the end of the show unless that's switched off. A flash price replaces the list price if it's lower, and the lowest one wins.
- A flash's form takes only a price under the list price, but a list price can be lowered to or under a flash price. That clip is then drawn hollow, says "no effect", and is listed under "Flash prices that do nothing", in order of the starts. One that's only covered by a lower flash isn't marked.
- A viewer can claim a coupon in any minute of its drop from when she joins, and she stays to the end. It's valid from that claim, so one that's claimed at 20:06 and valid for 40 minutes is gone at 20:46.
- An order takes at most one coupon of each of four kinds, and the producer says which kinds combine. A coupon can be for one product, or be kept off flash prices.
- Coupons are applied to the order's total, once each, in the producer's order of kinds. Each works on what's left, and its minimum spend is checked against that. A percentage is rounded down to the cent, and no price goes under zero.
- For a given number of items, a viewer pays the lowest total. The price each is that total divided by the number, rounded up to the cent. Her cheapest order has the lowest price each, and of those the fewest items.
- The night's lowest, the host's claims and the newcomer's warning go by the price each. The night's lowest is given with the cheapest order of the first minute that has it, even if a later minute has it for fewer items.
- A coupon of any kind can be ticked as "Paid back to me". The shop then gets back just what that coupon's line took off the receipt, and bears every other discount. The box is off for a new coupon, in the sample and in a show that was saved without it. It changes no price, and the viewer's receipt and coupons don't mention it.
- An order costs the shop each item's cost, plus each gift once. The shop keeps the order's total, plus what's paid back, less that cost, and the order is below cost if that's under zero.
- A minute's loss is the order that loses the most, of those the one with the fewest items, and of those the one with the lowest total. That needn't be the cheapest. **Every order that the till would take counts,** so a viewer who misses or skips a ticked coupon, and spends one of the shop's own, can make a loss where her cheapest order doesn't.
- A finding about a loss or a claim is an unbroken stretch of one product's minutes. The top of the page counts just the losses and the false claims. A loss is a new finding when its number, total, amount paid back or cost changes, and a false claim when its price each does. Claims that touch or overlap count as one.
- A product's "Worst after cost and gifts" is the least that the shop keeps on any order of it tonight, of any size, with the first minute at which that happens. That needn't be its cheapest order.
- The host's claim is false in a minute when nobody can get the night's lowest price for that product. If only early viewers can get it, the claim holds.
- In a claim's finding, "each" follows the night's lowest when the order in its steps is for several, and the newcomer's price when hers is. The price that the host calls the lowest never has it.
- A newcomer joins and buys in the same minute, as cheaply as she can. If one pays more than the night's lowest in any minute of a claim that holds, its finding gives the most that one pays, and the first minute at which one pays that.
- A chart has each minute's lowest price each, and that order's cost for each item, which is rounded up in the same way. It shades the minutes that have a loss, with red from the cost down to the price. Where the price isn't under the cost, as when the cheapest order loses under a cent for each item or only another order loses, the red is a thin strip at the cost. The lines leave out what's paid back, so a price can be under the cost with no shading.
- A chart prints a price at the start of its stretch, if that's 40 pixels wide or it's the night's lowest. Where two would overlap, the dearer is left out, or the later of two equal ones. So the night's lowest is always printed where it first occurs.

## Limits

- Baskets, shipping, tax and limited stock aren't modeled.
- A show has 10 to 360 minutes, and up to 20 products, 24 coupon drops and 200 clips. In that largest show, an edit took about 0.35 s with every limit per order at 1, and **about 2.1 s with every limit at 10.** When all the drops overlapped and the host claimed every product all night, it took about 0.4 s and 2.6 s. Ticked coupons need a second search, which made an edit about 1.5 times as slow with limits of 1, and **about twice as slow with limits of 10.**
- It's the tab that made an edit that puts it back or reports it, once it hears of the save that overwrote it. So **an edit can still be lost with no message if its tab is closed or reloaded while another tab is still catching up.** In a large show, let both come to rest first. A tab that's still running an older version of this page does neither, and its saves can bring up the message when nothing was lost.
- A crash of the browser may lose the last minute's edits.
- The page offers no download of a saved show that can't be read. After the next edit, its text is only in the browser's storage, under `show.unread`.
- A misspelled field in a file can be ignored without a word.
- A flash that runs only while its product isn't on sale isn't marked.
- Escape acts as Cancel in a form, so what was typed is lost.
- A form's refusal can be out of sight in a short window.
- High contrast hides the timeline's marks.
- A night's lowest in the show's last minute may have to be scrolled to on its chart.
- The page has been tried only in Chromium.

## What's proved

The proofs are about what the page works out, and not about how it's shown, worded or stored. An order here is one that the rules above allow: for one product, and within its limit. So **nothing is proved of baskets or larger orders.** `is_possible`, in site/src/rules/checkout.stet, states those rules for the prover.

### Prices

- **Prices are exact, and discounts come in the stated order.** The first works on the total of all the items, and each takes the right number of cents off what the one before it left. The price each is rounded up to the cent, and is never over the list price.
- **A receipt keeps the coupons' rules.** It never has two coupons of one kind, two that can't be combined, or one whose minimum spend isn't met.
- **A viewer never holds a coupon that was offered only before she joined,** and never spends one that has expired or hasn't dropped.
- **No order that's found is over its product's limit.**
- **Her cheapest order is one that she can make, and none in that minute has a lower price each,** or the same with fewer items. It has the lowest total for its number, and so does an order whose number is chosen under "How many". The phone shows this order, except while it plays back a loss that spends other coupons.
- **Every low price comes with steps that work.** For a product's lowest price, and for each loss, a viewer who joins, claims and buys when it says pays just that.
- **Nobody beats a product's lowest price each,** or gets it any earlier.
- **A chart has a price in just the minutes when its product is on sale.** It's the lowest price each that anyone can get then, and the cost beside it is that order's, for each item.

### Losses, and what's paid back

- **No loss is missed.** If any order loses money after what's paid back, its minute is listed, whichever coupons it spends.
- **A loss gives the order that loses the most** in each of its minutes. A tie goes to the fewest items, and then to the lowest total.
- **No order leaves the shop less than a product's worst margin.** Some order in its minute leaves just that, and none does earlier. It's negative exactly when the product has a loss.
- **What's paid back on an order is, to the cent, what its ticked coupons took off it.** The shop bears just the other coupons, and never takes in more than the price before coupons. With no box ticked, nothing is paid back.
- **Ticking a box changes no price.** Each viewer's cheapest order keeps its number and total, and the night's lowest and the verdicts on the host's claims stay the same. That a claim's steps and its warning about a newcomer stay the same too is only tested.

### The host's claims, and flash prices

- **Each minute of a host's claim gets the right verdict.** It holds exactly when somebody can get the night's lowest price each in that minute.
- **A claim that holds comes with steps that work.** It has a warning exactly when a newcomer has to pay more for each item in one of its minutes. The warning gives the most that one has to pay, and the first minute in which one does.
- **No loss or verdict of a product's is listed twice, or in pieces.** Two that touch differ in number, total, amount paid back, cost or verdict.
- **A flash is judged to do nothing exactly when its price isn't under its product's list price.** Deleting such a clip changes nobody's purchases or prices. While any other flash runs, its product's price is under the list price.

### Edits, captions and printed prices

- **A show is accepted exactly if it's within the limits,** no two products or two clips share an id, and no clip runs past the end or names a missing product. Moving or deleting something never makes an accepted show one that's refused.
- **Moving or deleting a clip changes nothing else.** A moved clip goes as far as it's asked to, unless it reaches an end of the show or is down to one minute.
- **Deleting a product also deletes its clips,** including any coupon that's for it alone, and nothing else.
- **Saving a clip or a product replaces the old one, or else adds it,** and keeps all the others. Switching a pair of kinds changes no other pair.
- **No caption is given room that's another clip's or caption's, or outside the show.** Each gets its whole width if that much is free around its clip. Measuring the captions is only tested.
- **Of the prices that have room on a chart, no two that are printed overlap.** One is left out only for a printed one in its way that's cheaper, or equal and earlier, so the first of the lowest never is. Which have room, and measuring them, are only tested.

### Two tabs

- **Joining two tabs' edits undoes neither.** When they can be joined, any product or clip that one tab left alone is as the other has it, and so are the title, the start, the length and the currency. The joined show is an accepted one. The rest is only tested: that unrelated edits can be joined at all, the coupon rules, and the fields of something that both tabs changed.
- **A discount is never a mix.** A form keeps all three of its parts if any was changed there, and else takes all three from the other tab. Joining two versions of a coupon gives the whole discount of one of them. That the page goes through these two steps is only tested.
- **A save that's marked as having all of a tab's edits is left alone,** and no loss is reported. That the marks are true, and so that every edit ends up kept or reported, is only tested.

### What the proofs assume

They hold for every accepted show, as long as the calculation finishes. Checking a product can fail only if the stack runs out or a sum of money passes 64 bits. The dearest order that the limits allow costs 209 million, far under that, and is tested.

The proofs share some definitions with the code, such as when a product is on sale and what an order costs with its gifts. Those are proved against a second statement of the rule, apart from which product a clip is about, which is only tested.

## What's checked as it runs

- Every edit, opened file and saved show goes through the check of what's accepted. That the page calls it is only tested.
- The clips in one row of the timeline don't overlap, which the proof about captions relies on.

## What's only tested

- **Against a slow model,** which shares no code with the rules, on random shows of up to four products, ten coupons and 360 minutes. The search and the audit are compared with it directly. These are read back from the page and compared on 140 of the shows, 80 of which have limits of up to 10 and 30 of those ticked coupons, and also with answers worked out by hand on fixed ones:
  - each finding's sentence and steps, their order, the counts at the top, the copied text, and **Show on phone**
  - the Products tab
  - the phone's receipt, for the cheapest order and for a chosen number, what's paid back, what the shop keeps, her coupons and why each is or isn't used, and the stream's bubbles
  - the charts and their shading, and the false minutes on a claim's clip
- When the note about larger orders is shown and copied, on random shows. On those without it, three at once cost no less each than one, apart from rounding.
- That the page marks and lists each flash that's judged to do nothing, and no other. The hollow bar's look was checked only by eye.
- Of orders that cost the same, the one with the fewest coupons is given, and each coupon is claimed as late as it can be.
- Which product a clip is about. The proofs about accepting a show and deleting a product share that with the code.
- Measuring and drawing the captions and the charts' prices. Their boxes are read back from the browser on random shows, at four window widths.
- That a limit outside 1 to 10 is refused in the form and in a file, and that an older show opens with every limit at 1.
- That the box is saved, undone and shared, that it marks the caption, and that an older show opens with none ticked.
- That the phone plays back a loss's order where it isn't her cheapest, and when it goes back to that.
- That each screen keeps a name apart from the words around it. The order on the screen is measured for a loss's heading and a coupon's caption.
- That a show reads back as it was saved, and that an amount is read as it was typed.
- That what the keys are on stays in sight on the timeline, and that the Products tab and the stream's bubbles aren't cut off.
- That edits at the same time are kept or reported, in two or three windows that hear of each other's saves late and in random order, and in up to four without the page. Those tests carry the saves between the windows themselves. Windows that are really busy were tried only by hand.
- The rest of the timeline, which product is on air and which a new clip starts with, the pointer and the keys, the forms, undo, saving, two tabs, and opening a file.

## The code

It's all in site/src. rules/ has the types, the search and the proofs about prices, with no page in them. state/ has the vars, and timeline/, phone/, desk/ and forms/ have the views.

The page uses Stet's look, icons, data table, sortable list and its drag helper, undo, file button, dialogs, tabs, menus, toasts, tooltips and shortcuts. It leaves these parts:

- **range_slider** keeps its two thumbs in order, but the playhead has to be able to pass the moment when the viewer joins.
- **zoomable** scales a picture both ways, text and all. A long show scrolls sideways instead.
- **panes** fill a fixed frame. Here the page scrolls, and the phone has one natural width.
- **combobox** is for lists too long for a plain select, and there are at most 20 products.
