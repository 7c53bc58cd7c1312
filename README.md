# Live Sale Offer Timeline

A rehearsal timeline for a shopping stream. Lay out the show's segments, flash prices, coupon drops, gifts and the host's claims of "tonight's lowest price". The page finds the least that a viewer could pay by collecting coupons early and spending them later, and lists every price below cost and every false claim.

It's written in Stet, whose pages are experimental. It has been tried only in Chromium. There's no server, and the show is saved in the browser.

    stet run --watch    # serves it at http://127.0.0.1:8080, and needs Node 22.15 or later
    stet test           # runs the tests, most of the page's in Chromium
    stet prove          # proves the claims
    stet release        # writes the site to site/dist

## Using it

- **Plan.** Drag a clip to move it, drag its edge to resize it, and click it to edit it. A track's **+** adds one at the playhead. The tabs under the timeline have the products, and the order and pairing of coupons.
- **Read.** A caption that's too long for its clip runs on into the empty row after it, or else starts before it. It never covers another clip or caption, or passes an end of the show, so it's cut short if there's no room. Of two that need the same gap, the earlier gets it.
- **Rehearse.** Slide the white flag through the show, and the blue one to when the viewer joins. The phone shows her cheapest checkout, and why each of her coupons is or isn't in it.
- **Check.** Each finding says when to join, what to claim and when to buy. **Show on phone** plays it back.
- The **Show** menu has the settings, an empty show, a download, and the findings as text. **?** lists the keys.

The sample has three prices below cost and two false claims. To mend three of the five, drag the Early bird coupon eight minutes earlier.

## The rules of a sale

The brief left most of these open, so they're this page's choices.

- Time is in whole minutes. A clip from 20:10 until 20:15 doesn't include 20:15.
- An order is for one item. Baskets, shipping, tax and limited stock aren't modeled.
- A product is on sale during its segment, and to the end of the show unless that's switched off. A flash price replaces the list price, and the lowest one wins.
- A viewer can claim a coupon in any minute of its drop from when she joins, and she stays to the end. It's valid from that claim, so one that's claimed at 20:06 and valid for 40 minutes is gone at 20:46.
- An order takes at most one coupon of each of four kinds, and the producer says which kinds combine. A coupon can be for one product, or be kept off flash prices.
- Coupons are applied in the producer's order of kinds. Each works on what's left, and its minimum spend is checked against that. A percentage is rounded down to the cent, and no price goes under zero.
- A price is below cost if it's less than the product and its gifts cost. The shop bears every discount, whatever the coupon's kind.
- A product's "Worst after cost and gifts" is the least that the shop keeps on any order of it tonight, with the first minute at which that happens. That needn't be its cheapest order.
- The host's claim is false in a minute when nobody can get the night's lowest price for that product. If only early viewers can get it, the claim holds.
- A newcomer joins and buys in the same minute, as cheaply as she can. If one pays more than the night's lowest in any minute of a claim that holds, its finding gives the most that one pays, and the first minute at which one pays that.
- A show has 10 to 360 minutes, and up to 20 products, 24 coupon drops and 200 clips. At all those limits at once, an edit took about a quarter of a second. It took about 0.6 s when all the drops overlapped and the host claimed every product all night.

## What's proved

`is_possible`, in site/src/rules/checkout.stet, defines a purchase that keeps those rules. For every show, whenever the calculation returns:

- **Prices are exact, and in the stated order.** Each discount takes off the right number of cents from what the one before it left. No receipt has two coupons that can't be combined, or one whose minimum spend isn't met.
- **A viewer never holds a coupon that was offered only before she joined,** and never spends one that has expired or hasn't dropped.
- **The purchase that's found for the phone is possible, and is her cheapest.** No other choice of coupons, or of when to claim them, costs less in that minute.
- **Every low price comes with its purchase.** Each product's lowest price, and each price below cost, has claims and a purchase time that work for a viewer who joins when it says. No viewer beats that lowest price.
- **No loss is missed.** If any viewer can pay less than cost in some minute, that minute is listed, with a price at least as low.
- **No order leaves the shop less than a product's worst margin.** Some order in its minute leaves just that, and none does earlier. It's negative exactly when the product has a price below cost.
- **Each minute of a host's claim gets the right verdict.**
- **The newcomer who's found for a stretch of minutes is the first who pays the most.** Her price is her cheapest, and no newcomer in those minutes has to pay more. That each claim's finding asks about its own minutes, and warns when it should, is only tested.

On the timeline, given where a row's clips are and how wide their captions are, **no caption is given room that's another clip's or caption's, or outside the show,** and each is given its whole width if there's that much free around its clip.

## What's only tested

- The proofs and the code share a few short definitions: which minutes a clip covers, when a product is on sale, what an order costs with its gifts, when the host is making a claim, and that the price paid is the receipt's last line. Those are tested by examples, and against a slow model on random shows, which shares no code with them.
- Everything that's drawn or put into words: the timeline, the charts, the phone, the findings and the Products tab. Page tests read these back and compare them with answers worked out by hand. The claims that hold are also compared with the slow model.
- Measuring and drawing the captions. Their boxes are read back from the browser on random shows, at four window widths.
- Dragging, the forms, undo, saving, two tabs, and opening a file.

## The code

It's all in site/src. rules/ has the types, the search and the proofs about prices, with no page in them. state/ has the vars, and timeline/, phone/, desk/ and forms/ have the views.

The page uses Stet's look, icons, data table, sortable list and its drag helper, undo, file button, dialogs, tabs, menus, toasts, tooltips and shortcuts. It leaves these parts:

- **range_slider** keeps its two thumbs in order, but the playhead has to be able to pass the moment when the viewer joins.
- **zoomable** scales a picture both ways, text and all. A long show scrolls sideways instead.
- **panes** fill a fixed frame. Here the page scrolls, and the phone has one natural width.
- **combobox** is for lists too long for a plain select, and there are at most 20 products.
