# Reviews

## 2027-01-08, at f87c527

Three bugs, all seen in Chromium. I found none in the prices, or in what an untick takes back.

**Tried, with nothing wrong:** 3,500 random walks of 40 ticks, unticks and levels, on the sample and on offers of 13 lines, checking the rules, the totals, what's brought, and saving and reading back at each step. Odd names and figures, the largest price and discount, full storage, Ctrl+Z inside a form, and printing from the studio's view in dark mode with a form open. Chains of 80 requirements and of 40 upgrades, and 120 lines with 60 ticked, where no step took a second.

In five browser languages no figure was misread, though a German browser refuses a tax rate typed as either 8.875 or 8,875.

### Bugs

**1. A form that was left open brings back a deleted line, without the rules that named it.**

- Input: open the sample in two tabs, both in Studio view. In the first, open Edit Photography. In the second, delete Photography. In the first, press Save line.
- Right answer: the save is refused. README.md says that a line can't be saved from a form that was opened before another tab changed it, and it is refused if the other tab only changed the price.
- What it did: it saved without a word. Photography is back, but Stock images no longer excludes it, and Online shop no longer requires it. In Standard the client can then have Stock images with Photography ($12,815), or Online shop without Photography.
- Likewise, if the second tab starts a New blank quote, the first tab's Save line puts the old quote's line and its cost into the new one.

**2. "New client, same lines" undoes what another tab saved while its question was open.**

- Input: two tabs as above. In the first, choose File, then New client, same lines, and leave the question open. In the second, change Logo's price to 3000 and save, which the first tab shows. In the first, press Replace.
- Right answer: Logo is $3,000, since the lines are meant to stay the same.
- What it did: Logo went back to $2,400 in both tabs, with no warning. A line that was added meanwhile vanished, with its cost. Undo in the first tab gets the change back, but the second tab has no Undo.

**3. With 53 lines, a tick can freeze the page for over a minute.**

- Input: 13 services, each an extra in Basic and included in Standard and Full. Each has two upgrades that replace it, and one add-on that requires it, all extras at every level. The last service also requires Hosting, which Standard and Full include and Basic doesn't offer. In Standard, tick the last service's add-on, and then the other add-ons in order.
- Right answer: each tick takes about 0.1 s, as README.md says of 60 lines. Its exception is for an extra that requires many lines. Here no line requires more than one, and every tick is allowed and needs no preview.
- What it did: the 9th tick took 1 s, the 11th 10 s, the 12th 30 s and the 13th 82 s. The choice is saved, so a reload is slow too: 24 s after the 12th. With one upgrade for each service, 19 ticked add-ons (58 lines) took 49 s to open.

### For the owner to decide

These follow the ticket or README.md, but each can cost a client money. The first three leave work on the quote that the client never asked for.

- **Losing an extra at another level keeps what it brought.** In Standard, tick Online shop, move to Full, tick Rush delivery, and go back to Standard. Multi-page site and Photography are billed, for $17,500, with no preview on the way back. Rush delivery's preview didn't mention them, since Full includes them.
- **Moving to Basic and back can defeat an untick.** In Standard, tick Subscriptions, move to Basic, which drops it, and go back. Untick Online shop. There's no preview, and Multi-page site and Photography stay, for $15,400. The client ticked neither.
- **An upgrade that one level needed stays at a level that doesn't need it.** Make One-page site not offered in Basic, and let Stock images require it. In Standard, tick Stock images, for $11,055. Move to Basic, which previews adding Multi-page site, and go back. It stays, with no preview, for $14,135.
- **An alternative meets a requirement, however slight it is.** If Photography and a $50 Phone snaps replace each other, Online shop is sold with Phone snaps and no Photography. README.md's proved rules said that only an upgrade would do, which I've corrected.
