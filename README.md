# Live Sale Offer Timeline

This page is for the producer of a live shopping show. You lay out the show's product segments, flash prices, coupon drops, gifts and the host's claims of "tonight's lowest price". The page finds the least that a viewer could pay by collecting coupons early and spending them later, and lists every price below cost and every false claim. There's no server, and the show is saved in your browser.

## Start it

You need Stet, whose pages are experimental, and Node 22.15 or later. Run this, and open http://127.0.0.1:8080.

    stet run --watch

## Find a loss and mend it

1. The page opens a sample show. The top says "3 prices below cost" and "2 false claims".
2. Read the first finding under the timeline, which is for the Headphones at 20:32–20:36: "It sells for $71.40 and costs $78.00, so you lose $6.60 an order." Its steps say when to join, which three coupons to claim and when to buy.
3. Press its **Show on phone** to see that viewer's checkout.
4. On the timeline, drag the Early bird coupon eight minutes earlier, to 20:04–20:08, so that it expires before the Headphones' flash price.
5. The top now says "1 price below cost" and "1 false claim", and both are the Espresso Maker's. The Headphones' claim reads "Nobody pays less than $84.00 tonight. A viewer who only joins at 20:32 pays $99.00."

To plan your own show, choose **Start an empty show** in the **Show** menu, add a product and give it a segment.

## What's proved and what's only tested

The prices, losses and verdicts that the page works out are proved to follow [the rules](#the-rules-of-a-sale), which also define the terms used here. How they're worded, drawn and stored is only tested. An order is for one product, so **nothing is proved of baskets or of orders over a product's limit.**

### These are proved

- **Prices are exact to the cent,** with discounts in the stated order. Every receipt keeps the rules on kinds, combining, minimum spends and limits, and her cheapest order is never over the list price.
- **A viewer never holds a coupon that was offered only before she joined,** and never spends one that has expired or hasn't dropped.
- **Her cheapest order is one that she can make, and none in that minute beats it.** So is her order for a chosen number, among orders of that size.
- **Every low price comes with steps that work.** That covers a product's lowest price, each loss and each claim that holds.
- **Nobody beats the night's lowest, or gets it earlier.** A chart has the right price and cost in just the minutes when its product is on sale.
- **No loss is missed,** and each gives the order that loses the most. A product's worst margin and its minute are right, and it's negative exactly when there's a loss.
- **What's paid back and what the shop keeps are exact.** The shop never takes in more than the price before coupons. Ticking a box changes no cheapest order's number or total, no night's lowest and no verdict.
- **Each minute of a host's claim gets the right verdict,** and a claim that holds has the right warning about newcomers. No loss or verdict is listed twice, or in pieces.
- **The right flashes are judged to do nothing.** Deleting one changes nobody's orders, and any other flash brings its product under the list price.
- **A show is accepted exactly if it keeps the rules on size, ids, times and products.** Moving or deleting something keeps it accepted.
- **Moving, saving or deleting a clip or a product changes no other,** except that a deleted product takes its clips with it. A moved clip goes as far as it's asked to, or as it can. Switching a pair of kinds changes no other pair.
- **No caption is given room that's another clip's or caption's, or outside the show,** and each gets its whole width if that's free. No two printed prices overlap, and one that has room gives way only to a cheaper or earlier one.
- **Joining two tabs' edits undoes neither.** When they can be joined, the result is an accepted show, and a product, a clip or a setting that one tab left alone is as the other has it. A discount is never a mix of two tabs'. A save that's marked as having all of a tab's edits is left alone.

The proofs hold for every accepted show, as long as the calculation finishes. Checking a product can fail only if the stack runs out or a sum of money passes 64 bits. The dearest order that's allowed costs 209 million, far under that, and is tested.

Two things are checked as the page runs. Every edit, opened file and saved show has to be accepted, and the clips in one row mustn't overlap, which the proof about captions relies on.

### These are only tested

- **What the page shows** is compared with a slow model, which shares no code with the rules, and with answers that were worked out by hand. The findings, their copy, the Products tab, the phone and the charts are read back on 140 random shows, of which 80 have limits of up to 10 and 30 of those have ticked coupons. The search is also compared with the model directly. Random shows have up to four products, ten coupons and 360 minutes.
- **Which product a clip is about** is shared by the code and the proofs. Their other shared definitions, such as when a product is on sale and what an order costs, are proved against a second statement of the rule.
- **That she spends the fewest coupons and claims each as late as she can** is tested, and so is that ticking a box leaves a claim's steps and warning alone. On random shows without the note about larger orders, three at once cost no less each than one, apart from rounding.
- **The layout** is measured in Chromium. That covers the captions and which of the charts' prices have room, at four window widths. It also covers what the keys are on staying in sight, and the Products tab and the stream's bubbles not being cut off. Every screen keeps a name apart from its neighbors, and the order on screen is measured for a loss's heading and a coupon's caption. The hollow bar's look was checked only by eye.
- **That each tab's edit is kept or reported** is tested in two or three windows that hear of each other's saves late, and in up to four without the page. Those tests carry the saves themselves, and windows that are really busy were tried only by hand. Nothing proves that unrelated edits can be joined, that the coupon rules or the fields of something that both tabs changed are joined rightly, or that a save's marks are true.
- **The rest of the page** is tested, including that it calls the proved code. That covers the timeline, the forms, the playback, Undo, saving, and opening files and older shows.

## Using the page

### Planning

- Drag a clip to move it, drag its edge to resize it, and click it to edit it. It stops at the ends of the show, and is at least a minute long.
- A track's **+** adds a clip at the playhead, and a double click adds one where it lands. It starts with the product that "Follow the host" gives in that minute, whichever the phone shows. A coupon starts with "Any product".
- The tabs under the timeline have the products, and the order and pairing of coupons. Deleting a product also deletes any coupon that's for it alone.
- The **Show** menu has the settings, an empty show, a download, and the findings as text. **?** lists the keys.
- Amounts are typed as digits with up to two decimals, as in 1250 or 19.99. Both 1,250 and 1.250 are refused.

### Rehearsing

- Slide the white flag through the show, and the blue one to when the viewer joins. The phone shows her cheapest checkout, and why each of her coupons is or isn't in it.
- "Follow the host" gives the product that's on air, or else the show's first. Where segments overlap, the one that began last is on air.
- **How many** is on the phone when its product's limit is over 1. A chosen number stays as the playhead moves or the product changes, and counts as the limit where it's over it. It isn't saved, and goes back to "Cheapest" when the show is replaced.
- **Show on phone** plays back a finding's steps, and chooses its number under **How many** if the product has that. If a loss's order has other coupons than her cheapest, the phone shows the loss's, with a note, until the playhead, the viewer, the product, the number or the show changes.

### Reading the timeline

- A caption that's too long for its clip runs on into the empty row after it, or else starts before it. It's cut short if there's no room, and still uses what's free after its clip. Of two that need the same gap, the earlier gets it. Only a clip's bar takes clicks, so the rest of a caption counts as empty track.
- A chart has each minute's lowest price each, and that order's cost for each item, which is rounded up too. Both leave out what's paid back, so a price can be under the cost with no loss.
- A chart shades the minutes that have a loss, with red from the cost down to the price. Where the price isn't under the cost, as when another order loses or the loss is under a cent for each item, the red is a thin strip at the cost.
- A chart prints a price at the start of its stretch, if that's 40 pixels wide or it's the night's lowest. Where two would overlap, the dearer is left out, or the later of two equal ones. So the night's lowest is always printed where it first occurs.
- A name or a title in Arabic or Hebrew reads right to left, and what's around it keeps its usual order. Nothing is added to it when it's saved, downloaded or copied.

### Saving, Undo and two tabs

- The show is saved at each edit. If it can't be read, the page says so and opens the sample.
- Undo goes back through every edit since the page was loaded, or since another tab's last edit.
- Two tabs share the show. An open form takes the other tab's changes in each field that hasn't been changed here, and "Discount", its number and "Most off" count as one field. Saving a form for something that the other tab deleted brings it back.
- Edits made at the same time are both kept if they're to different things, or to different fields of one. They clash if they move the same clip, give one field two values, change what the other deletes, or together make a show that would be refused. One is then dropped whole, and its tab says "Another tab saved at the same time, and a change made here was lost." until that's closed, even after a reload.

## The rules of a sale

The brief left most of these open, so they're this page's choices.

### Shows and prices

- A show has 10 to 360 minutes, and up to 20 products, 24 coupon drops and 200 clips. No two products or two clips share an id, and no clip runs past the end or names a missing product.
- Time is in whole minutes. A clip from 20:10 until 20:15 doesn't include 20:15.
- A product is on sale during its segment, and to the end of the show unless that's switched off.
- A flash price replaces the list price if it's lower, and the lowest one wins. A flash's form takes only a price under the list price, but a list price can be lowered to or under it. That flash is then drawn hollow, says "no effect", and is listed by its start under "Flash prices that do nothing". One that's only covered by a lower flash isn't marked.

### Orders and coupons

- An order is for one product, from one item up to its "Limit per order", all at that minute's price. A limit is a whole number from 1 to 10, and is 1 for a new product or one that was saved without it.
- A viewer can claim a coupon in any minute of its drop from when she joins, and she stays to the end. It's valid from that claim, so one that's claimed at 20:06 and valid for 40 minutes is gone at 20:46.
- An order takes at most one coupon of each of four kinds, and the producer says which kinds combine. A coupon can be for one product, or be kept off flash prices.
- Coupons are applied to the order's total, once each, in the producer's order of kinds. Each works on what's left, and its minimum spend is checked against that. A percentage is rounded down to the cent, and no price goes under zero.
- For a given number of items, a viewer pays the lowest total, with the fewest coupons, each claimed as late as it can be. The *price each* is that total divided by the number, rounded up to the cent. Her *cheapest order* has the lowest price each, and of those the fewest items.

### Losses

- An order costs the shop each item's cost, plus each gift once. The shop keeps the order's total, plus what's paid back, less that cost. The order is below cost if that's under zero.
- A coupon of any kind can be ticked as **Paid back to me**, and its caption then ends in "paid back". The shop gets back just what that coupon took off the receipt, and bears every other discount. The box is off for a new coupon, in the sample and in a show that was saved without it.
- What's paid back is in a loss's sentence and under the phone when it's over zero, but never in the viewer's receipt or coupons. If there's a tick and no loss, the Findings tab says that what's paid back was counted.
- A minute's loss is the order that loses the most, then has the fewest items, and then has the lowest total. **Every order that the till would take counts,** so a viewer who misses or skips a ticked coupon, and spends one of the shop's own, can make a loss where her cheapest order doesn't.
- A product's "Worst after cost and gifts" is the least that the shop keeps on any order of it tonight, cheapest or not, with the first minute of that.

### Claims and findings

- The *night's lowest* is a product's lowest price each. It's given with the cheapest order of the first minute that has it, even if a later minute has it for fewer items.
- The host's claim is false in a minute when nobody can get the night's lowest. If only early viewers can get it, the claim holds.
- A *newcomer* joins and buys in the same minute, as cheaply as she can. If one pays more each than the night's lowest during a claim that holds, its finding gives the most that one pays, and the first minute of that.
- In a claim's finding, "each" follows the night's lowest when the order in its steps is for several, and the newcomer's price when hers is. The price that the host calls the lowest never has it.
- A finding is an unbroken stretch of one product's minutes. A loss is a new finding when its number, total, amount paid back or cost changes, and a false claim when its price each does. Claims that touch or overlap count as one. The top of the page counts just the losses and the false claims.

## Limits

- Baskets, shipping, tax and limited stock aren't modeled. An order that's over the limit, or mixes products, could reach a minimum spend and cost less for each item. So whenever a coupon has a minimum spend above zero, the Findings tab begins with a note that says so, and the copied findings have it under their title.
- **An edit can be lost with no message if its tab is closed or reloaded while another tab is still catching up,** since it's the tab that made an edit that puts it back or reports it. In a large show, let both come to rest first. A tab that's running an older version of this page does neither, and its saves can bring up the message when nothing was lost.
- A crash of the browser may lose the last minute's edits.
- The page offers no download of a saved show that can't be read. After the next edit, its text is only in the browser's storage, under `show.unread`.
- A misspelled field in a file can be ignored without a word.
- A flash that runs only while its product isn't on sale isn't marked.
- Escape acts as Cancel in a form, so what was typed is lost.
- A form's refusal can be out of sight in a short window.
- High contrast hides the timeline's marks.
- A night's lowest in the show's last minute may have to be scrolled to on its chart.
- The page has been tried only in Chromium.
- An edit is slow in a show of the largest size, and ticked coupons need a second search. The table gives the seconds from an arrow key's press until the page is redrawn.

| The largest show | Every limit at 1 | Every limit at 10 |
|-|-|-|
| With no coupon ticked | 0.11 | 0.50 |
| With a third of them ticked | 0.16 | 0.95 |
| With all drops overlapping, and every product claimed all night | 0.14 | 0.66 |
| With both | 0.20 | 1.08 |

Each is the median of 11 presses, and all come from one run in Chromium 156 on four cores. They vary from run to run.

## The code

`stet test` runs the tests, which takes about a quarter of an hour and needs Chromium. `stet prove` proves the claims, and `stet release` writes the site to site/dist.

The code is all in site/src.

- rules/ has the types, the search and the proofs, with no page in them. Start with sale.stet, which states the rules of a sale for the prover, and then read audit.stet, which claims what's found.
- state/ has the vars. An arrow key's edit goes from `press` in timeline/clip_bar.stet to `plan.change`, which checks it, gives Undo a step in history.stet, and hands it to `saving.save`.
- timeline/, phone/, desk/ and forms/ have the views. Each form is a record that meets `Form`, and `FormDialog` saves it.
- The slow model is rules/model.tests, and wording.tests puts its answers into words. They and the spec functions restate the code on purpose, so don't merge them with it. The page tests share helpers.tests.

The page uses Stet's look, icons, data table, sortable list and its drag helper, undo, file button, dialogs, tabs, menus, toasts, tooltips and shortcuts. It leaves these parts:

- **range_slider** keeps its two thumbs in order, but the playhead has to be able to pass the moment when the viewer joins.
- **zoomable** scales a picture both ways, text and all. A long show scrolls sideways instead.
- **panes** fill a fixed frame. Here the page scrolls, and the phone has one natural width.
- **combobox** is for lists too long for a plain select, and there are at most 20 products.
