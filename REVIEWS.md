# Reviews

## 2027-01-08, at f87c527

Three bugs, all seen in Chromium. I found none in the prices, or in what an untick takes back.

**Tried, with nothing wrong:** 3,500 random walks of 40 ticks, unticks and levels, on the sample and on offers of 13 lines, checking the rules, the totals, what's brought, and saving and reading back at each step. Odd names and figures, the largest price and discount, full storage, Ctrl+Z inside a form, and printing from the studio's view in dark mode with a form open. Chains of 80 requirements and of 40 upgrades, and 120 lines with 60 ticked, where no step took a second.

In five browser languages no figure was misread, though a German browser refuses a tax rate typed as either 8.875 or 8,875.

### Bugs

**1. A form that was left open brings back a deleted line, without the rules that named it.**

- Input: open the sample in two tabs, both in Studio view. In the first, open Edit Photography. In the second, delete Photography. In the first, press Save line.
- Right answer: the save is refused. README.md says that a line can't be saved from a form that was opened before another tab changed it, and it is refused if the other tab only changed the price.
- What it did: it saved without a word. Photography is back, but Stock images no longer excludes it, and Online shop no longer requires it. In Standard the client can then have Stock images with Photography ($12,815), or Online shop without Photography.
- Likewise, if the second tab starts a New blank quote, the first tab's Save line puts the old quote's line and its cost into the new one.

**2. "New client, same lines" undoes what another tab saved while its question was open.**

- Input: two tabs as above. In the first, choose File, then New client, same lines, and leave the question open. In the second, change Logo's price to 3000 and save, which the first tab shows. In the first, press Replace.
- Right answer: Logo is $3,000, since the lines are meant to stay the same.
- What it did: Logo went back to $2,400 in both tabs, with no warning. A line that was added meanwhile vanished, with its cost. Undo in the first tab gets the change back, but the second tab has no Undo.

**3. With 53 lines, a tick can freeze the page for over a minute.**

- Input: 13 services, each an extra in Basic and included in Standard and Full. Each has two upgrades that replace it, and one add-on that requires it, all extras at every level. The last service also requires Hosting, which Standard and Full include and Basic doesn't offer. In Standard, tick the last service's add-on, and then the other add-ons in order.
- Right answer: each tick takes about 0.1 s, as README.md says of 60 lines. Its exception is for an extra that requires many lines. Here no line requires more than one, and every tick is allowed and needs no preview.
- What it did: the 9th tick took 1 s, the 11th 10 s, the 12th 30 s and the 13th 82 s. The choice is saved, so a reload is slow too: 24 s after the 12th. With one upgrade for each service, 19 ticked add-ons (58 lines) took 49 s to open.

### For the owner to decide

These follow the ticket or README.md, but each can cost a client money. The first three leave work on the quote that the client never asked for.

- **Losing an extra at another level keeps what it brought.** In Standard, tick Online shop, move to Full, tick Rush delivery, and go back to Standard. Multi-page site and Photography are billed, for $17,500, with no preview on the way back. Rush delivery's preview didn't mention them, since Full includes them.
- **Moving to Basic and back can defeat an untick.** In Standard, tick Subscriptions, move to Basic, which drops it, and go back. Untick Online shop. There's no preview, and Multi-page site and Photography stay, for $15,400. The client ticked neither.
- **An upgrade that one level needed stays at a level that doesn't need it.** Make One-page site not offered in Basic, and let Stock images require it. In Standard, tick Stock images, for $11,055. Move to Basic, which previews adding Multi-page site, and go back. It stays, with no preview, for $14,135.
- **An alternative meets a requirement, however slight it is.** If Photography and a $50 Phone snaps replace each other, Online shop is sold with Phone snaps and no Photography. README.md's proved rules said that only an upgrade would do, which I've corrected.

## 2027-01-08, a second look, at 07b31b5

One new bug, seen in Chromium. The code hasn't changed since the review above, and I didn't try its three bugs again.

**Tried, with nothing wrong:** Back after another tab's change, with and without the browser's kept page. Double clicks, Space, and Escape pressed over and over. Reordering while another tab deletes the line being moved. Removing and adding payments. Opening a file that's empty, cut short, doubled, has a byte-order mark or repeats a pick. Seventeen ways to type a price, and names that differ only by a sign or an accent. A four-sheet printout with a preview, a menu or a form open, and the paper's sums in francs with both discounts, tax and three payments. With 400 lines, opening, ticking and saving each took under 2 s.

### Bug

**1. A private cost that was typed with its $ or % sign shows in the client's view.**

- Input: in the sample's Studio view, open Edit Photography. Type `$1,177` as the Private cost, and click in Requires, which empties the cost's field. Type the cost again as `1177`, press Save line, and press Client view.
- Right answer: nothing on the screen has the cost. SPEC.md says that private costs never appear in the customer's view.
- What it did: a notice at the foot of the client's screen says: This page has changed, and your text may not have been saved. You had typed: “$1,177”. It appeared in the studio's form, and was still there after 65 s in the client's view, a tick, a change of level and Finished quote. It has a Dismiss button, and a reload clears it. It doesn't name the line, and isn't on the paper.
- Likewise with `7%` as Project management's cost and a click in Excludes, with a click on Delete line in place of Requires, and with Cancel in place of Save line. A cost that the field accepts, such as `1,177`, didn't show.
- If the cost isn't typed again, Save line goes through and erases the cost that the line had. After the `7%`, Standard's profit rises from $4,824 to $5,400, with "1 line has no cost yet."

### For the owner to decide

README.md doesn't rule these out, but each can hurt a user.

- **Deleting a plain version frees its upgrades from its rules.** Add Shop pro at $6,000, replacing Online shop, and delete Online shop. Standard then sells Shop pro with Rush delivery, and with neither Multi-page site nor Photography, for $19,500. The question names Shop pro, but says only that "the rules that name it" will go.
- **Looking through the levels can lose the client's own extra with no preview.** Make Packaging not offered in Basic. In Standard, tick it, for $12,980. Move to Full, Basic and Standard. Nothing asks, and Packaging is unticked, for $10,560.
- **An upgrade of one alternative takes on the other's rules.** Let Shoot and Stock replace each other, with only Shoot requiring a $900 Studio hire. Premium stock, which replaces only Stock, then brings Studio hire too.
- **One client's discount can land on the next.** Type an agreed discount of $2,000, and leave the form open. In another tab, choose New client, same lines. Save settings in the first gives the new client that discount, with no warning.
- **If two tabs both change the terms,** the second to save overwrites the first with no warning. A line or a discount would be refused.
- **The built page doesn't open from a file.** It says "Put it on a web server", which matters if that's what SPEC.md means by "no server".
