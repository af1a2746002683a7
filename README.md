# Quote With Optional Extras

A page for a studio to go over a proposal with its client, in three levels, with extras that can require, replace or exclude one another. It runs in the browser with no server, and opens on a sample. It's written in Stet, whose pages are experimental, and has been tried only in Chromium.

    stet run --watch    # serves the page, and prints its address
    stet test           # runs the tests, some of which need Chromium
    stet prove          # proves the claims

## Using it

- **With the client,** pick a level and tick extras. Each extra says what it would do to the total. One that brings or loses other lines is previewed first, with the reasons, and so is a change of level that would add or lose an extra. Unticking an extra takes back what it brought. **Finished quote** shows what **Print** puts on paper: the chosen scope, the total and its payments, with the declined extras beneath.
- **Beforehand,** open **Studio view** to enter the lines, their private costs and their rules. It has the margin on each level and on the client's choice, a map of the rules, and a warning for any extra that nobody can pick. **Discounts, tax and payments** sets those, and a line's own form marks it as not taxed.
- **A price or a cost is a plain number,** with no $ or % sign. One that can't be read stays in its field until it's changed, and holds up the save with a reason that says what to type.
- The browser keeps one quote, and **File** saves and opens others. Tabs share it, so the client can choose on one screen while you watch the margin on another.
- **If the stored quote can't be read,** the page says so and shows the sample. It keeps the old text and the warning, through changes and reloads, until you discard the text in **Studio view**, where you can also download it just as it was stored.

## How lines go together

- **A line is an upgrade of another** if it replaces it, directly or through others, and isn't replaced by it.
- **An upgrade meets a need for what it replaces.** Packaging requires the Logo, and is satisfied by the Identity system. Replacing an included line takes its price off, so the client pays the difference.
- **An upgrade takes on its plain version's requirements and exclusions,** whichever line an exclusion was entered on. So upgrades of two lines that exclude each other do so too. A line never conflicts with itself, and meets its own need for anything that it replaces.
- **Two lines that replace the same line** are never sold together. Ticking one previews dropping the other.
- **Lines that replace each other are alternatives.** Each stands in for the other, however slight it is, so a $50 alternative to Photography meets Online shop's need for it. Neither takes on the other's rules, but an upgrade of either takes on those of both. The one that isn't chosen is listed as declined, if it's an extra.
- **A need is met by the line that's named,** or else by the lowest-priced upgrade that fits. So a $100 upgrade that requires $5,000 of other work is proposed before a $200 one that requires none.
- **Percentages are of the fixed-price work only,** and never of another percentage.
- **A line's form has only what was entered,** so editing a plain version changes its upgrades too. The map doesn't draw the rules that an upgrade takes on, but the cards, previews and warnings go by them.
- **An extra that excludes an included line** can't be ticked, unless it or an alternative takes that line's place.
- **The paper lists as declined** only extras that some quote at that level could have, so Full's leaves off Stock images. One that merely conflicts with the client's other picks is declined.
- **Deleting a line** that another requires or is an upgrade of asks first, and names those lines. The rules that name it go with it, and its upgrades go on replacing what it replaced. They're freed from its requirements and exclusions, which the question doesn't list.
- **A quote that was saved under older rules** opens with every line and cost. A level that breaks a rule keeps as many of its lines as will fit, and the rest become extras, unticked. Then the client's extras that don't fit come off, and the newest pick wins a conflict. Both views say which, until someone dismisses that or starts on a new client.

## What an untick takes back

An extra is **brought** for another when the page adds it unasked on that one's account, at a tick or a change of level. Any other is **the client's own,** as is every extra in a quote that was saved before the page kept track. Both are priced and printed alike.

- **An untick also takes off what was brought** for that extra, directly or through others, and for any other extra that it drops. The preview says "Came with" and names the extra that the client ticked, unless the line goes for another reason anyway.
- **An untick never loses one of the client's own** that can stay, and adds no extra. An included line comes back when its upgrade goes, but an extra that the tick dropped doesn't.
- **A brought extra stays while one that's staying can't do without it.** From then on it counts as brought for that one, so it goes when that's unticked.
- **If an extra is lost in any other way,** such as to another tick, a change of level or a studio's edit, what it brought, directly or through others, stays and becomes the client's own, so long as it's billed as an extra. So if a look at Basic drops Subscriptions, unticking Online shop afterward leaves the site and the photography that came with them.
- **What a lost extra brought is forgotten if the level includes it,** however the extra was lost, at that level or on the move to it. If another extra needs that line later, it's previewed and brought as usual.
- **A level that includes an extra hasn't lost it.** It's still brought, or still the bringer, on the way back. If the bringer is unticked in the meantime, what it brought doesn't come back.
- **An extra that a change of level adds for several** counts as brought for the newest pick among them.
- **What one level needed stays at a level that doesn't,** with no preview. So an upgrade that was added because Basic lacks the plain version is still billed back in Standard.
- **A remembered tick is lost at a level that doesn't offer the line,** even if it's the client's own. There's no preview of that when they come from a level that includes the line, so passing through Full and Basic can untick an extra in Standard.

## What the client pays

The subtotal is the sum of the lines, at their full prices. The studio may set four things, which apply to it in this order. Each figure is rounded to the nearest cent, with half a cent going up, except a payment. A tax rate has up to three decimals, and other percentages have two.

1. **A level's discount** is a percentage of what that level's lines come to with no extras. It's never more than the subtotal.
2. **The agreed discount** is an amount, or a percentage of what's left. It never takes more than is left, and what was entered is kept for when the quote grows.
3. **Tax** is its rate of the taxable amount, which is what's left after both discounts, times the taxed lines' sum, over the subtotal. A line can be marked as not taxed, and its upgrades don't take that on.
4. **Payments,** up to six, add up to 100%. Each is its share of the total, rounded down, and the first takes the cents left over.

- **Every total that the client sees** has the discounts and the tax in it, and says so if some of it is tax. The summary begins at the level's lines at full price, and lists the discounts and the tax after the extras. A preview has a row for each of them that changes, but that alone never calls for a preview.
- **A discount of 0 is the same as none.** Any other is listed, even where there's nothing left for it to take, and so is a tax of 0%. The client sees what a discount takes, and not a larger amount that was entered.
- **A margin's price** is after discounts and before tax. The studio's view warns of a loss, and allows it.
- **A half-filled entry is refused,** such as a label with no discount, or a tax with no rate.
- **Two tabs can change different settings at once.** If both change the same discount, the tax or the payments, the second to save is refused.
- **New client, same lines** clears the agreed discount. **New blank quote** keeps only the tax and the payments. Both go by the quote as it stands when **Replace** is pressed, with whatever another tab has saved by then.
- **The terms are printed as they were typed,** so the studio has to keep them in step with the tax and the payments.

## Limits

- **The studio's view has no password.** The costs are in the browser's storage and in saved copies, unencrypted, so send a client the printout and not the file.
- **A step takes about 0.1 s with 60 lines,** be it a tick, a change of level or a reload, and up to 0.3 s when many ticks have upgrades. That grows fast in a larger offer, since each card works out what its tick would drop. With 60 of 120 lines ticked and the other 60 their upgrades, a step takes about 1.5 s, and with 100 of 200 it takes 12 s.
- **A contrived offer may be slower still.** That's one where many required lines each have several upgrades, and those exclude one another so that few mixes or none will fit. Each such line can then multiply the time. An extra that requires 11 jobs, each with an upgrade for each of 10 days and no two on the same day, takes 2 s a step. With 12 jobs and 11 days it takes 15 s.
- **An earlier version of the page forgets what was brought** if it saves the quote, so every extra is then the client's own.
- **An open form doesn't know of a new client.** An agreed discount that was typed before another tab chose **New client, same lines** can be saved for the new client, with no warning.
- **If two tabs change the same detail,** such as the terms, the second to save overwrites the first, with no warning.
- **The built page doesn't open from a file.** It needs no server of its own, but has to be put on one that serves static files.
- **There's one tax,** and it's added to the prices.

## The rules that it keeps

Here a line's **stand-in** is an upgrade of it or an alternative to it. An extra is **ticked** whether the client ticked it or the page brought it, and it's still ticked while their level includes it.

**Proved,** of every quote:

- It never has two lines of which one excludes or replaces the other, nor a line beside an upgrade of its upgrade, however long the chain.
- It never has a line without what it requires, or a stand-in for that.
- An upgrade is held to its plain version's requirements and exclusions. So upgrades of two lines that exclude each other are never sold together.
- It never has two lines that replace the same line.
- It has each line that its level includes, or a stand-in for it, and nothing that its level doesn't offer. Any choice that keeps these rules is accepted.
- A line that the level includes is never billed as an extra, and having ticked it doesn't change the total. Nor is a plainer version of it billed, unless the two replace each other. No line is billed twice, and no extra unless it's ticked.
- The subtotal is the sum of the lines, with each percentage rounded to the nearest cent.
- Each discount, the taxable amount and the tax is just what its rule above gives.
- The total is the subtotal, less the discounts that are listed, plus the tax that's listed. It's never below zero, no discount adds to it, and no more is taxed than is left after the discounts.
- The payments add up to the total exactly, and none is below zero. Each but the first is its share, rounded down, and the first is at least that. There are at most six.
- The declined extras are just those that some quote at that level could have, and that the client gets neither as they are nor upgraded.
- A margin's price is the client's total less the tax, and its cost is that of the same lines. Those with no cost yet are counted. Setting, changing or removing the tax makes no difference to a margin.

**Proved,** of every change to one:

- A tick gives the client that extra, and is refused only if no quote at that level could have it. An untick takes the extra off and adds no other. Neither changes the level, and picking a level gives that level.
- Saving or deleting a line keeps the client's level, and gives them no extra that wasn't ticked already.
- No tick, change of level or edit drops an extra that would still fit, as it is, on the new quote.
- An untick drops only that extra, those that can't stay without it, and what was brought for any of them. It takes back all that was brought for them, if the rest can be sold without it.
- An extra that the client ticks is their own, and stays so through every tick, untick and change of level that keeps it. Any other that a tick adds is brought.
- Through a tick of another extra or a change of level, a brought extra stays brought just so long as all that it was brought for are still ticked.
- When an extra is unticked, can't stay without one that is, or is lost to a tick or a change of level, no line that was brought for it is still ticked if the level includes that line. A tick or a change of level forgets no other tick of an included line.
- When the studio edits a line, the step that refits the client's choice also keeps track of what's their own and what's brought, and forgets what a lost extra brought if the level includes it. That the rest of the edit does is only tested.
- The search for what a tick, an untick or a change of level needs always ends.
- A preview shows the very quote that a yes would give, with the right totals before and after, and lists every line that comes or goes. Its rows, with those for the discounts and the tax, add up to the change in the total. The running summary's lines add up to the subtotal. Each line's own amount in them is only tested.
- A preview marks as unasked every other line that a tick or an untick moves. For a change of level, it marks every billed extra that's lost, and every unticked one that would be billed. So an extra that's still ticked from another level can be billed again with no preview, even if the page brought it.
- A line is deleted only if every line that requires it, or is an upgrade of it, is on the list for the studio's warning. Showing that warning is only tested.
- An existing line's form is saved only if the line is still there, and opening it afresh would give the same form, cost and all. Saving it adds no line, and changes no other line's price or cost. It's only tested that the form has all that was entered for the line, and that one which is up to date can be saved.
- The id that's chosen for a new line is one that no other line has or names.
- Saving the discounts, tax and payments changes nothing else, such as the client's level or extras, and keeps any of them that another tab has changed since the form was opened.
- Saving a line gives the client the same quote, whatever the private costs are.

**Proved,** of what's stored:

- Every quote passes the checks that it'll be read with.
- A quote that opens has every line that was read, with its name, its price and what it requires, replaces and excludes. It has the same level, and no extra that wasn't ticked.
- The step that discards an unreadable quote is taken only after a yes.

**Where the proofs stop:**

- They're about the figures and lists that the views are given, and not about what's drawn or which button does what.
- Every change is saved and read back before it's shown. It's only tested that this keeps the lines, the ticks and what was brought just as they were.
- They don't say that a line or a setting is saved as it was typed, which of two conflicting extras stays, how soon the search ends, or that a change never crashes.

**Checked at run time:** an offer and a quote are checked when they're read from storage or a file, and an offer when it's edited. A saved one is refused if a line breaks a rule that was entered on it, or an upgrade doesn't replace all that its plain version replaces. If it only breaks the rules that upgrades take on, or has two lines that replace the same one, it's changed to fit and checked again. It's also refused if a discount or a rate is out of range, or its payments don't add up to 100%.

**Checked by the compiler:** the code of the client's view and the printout can't get at the private costs. A quote has no field for them, and package.stet bars that code from the storage and from the functions that give out the costs or an unreadable quote.

**Only tested:**

- What the screens, the printout and the margins draw, including the profit, its percentage and the warning of a loss, and that the screen and the paper have the same total. They're compared with figures worked out by hand, and on random offers with rules/model.tests, a slow model that shares no code with the rules.
- A change that has anything marked as unasked waits for a yes, and the reasons that it gives are true.
- An extra that's on the quote wins over one that was given up for an upgrade.
- A change of level adds what a ticked extra needs there. An untick or an edit forgets the tick of an included line only along with what it was brought for.
- What a change of level adds is brought, and each brought extra counts as brought for one that can't do without it. Of what an untick would take back, just what's still needed stays, and stays brought. That's checked against trying every set of extras, through random ticks, levels and edits.
- An extra stays brought through a reload, another tab, a saved copy and an undo. In an older quote, every extra is the client's own.
- The search adds no extra needlessly, which is checked against trying every set of extras.
- The search soon ends among 24 services with upgrades, for five kinds of obstacle, with the lines and ticks in random orders. The times under Limits were measured by hand, in Chromium.
- The client's screens and the paper are the same whatever the costs are, and printing gives the client's quote even from the studio's view.
- A price or a cost stays in its field as it was typed. Nothing that's typed as a cost shows in the client's view, however its form is left.
- A bad discount, tax or payment is refused with its reason, and saves nothing. A good one is saved as it was typed, reaches other tabs and can be undone.
- Marking a line as not taxed marks no other, and keeps the client's level and extras.
- What a new client and a blank quote keep of the discounts, tax and payments, and that neither puts back a line, a price, a cost or a setting that another tab changed while its question was open.
- A quote that was saved before there were discounts opens with the same total and paper.
- The studio's view opens only after a yes, and a reload or leaving the page closes it.
- If an edit takes an extra off the client's quote, the studio is told. Reordering the lines keeps the client's choice.
- Each line keeps what was last entered for it, and an upgrade also replaces what its plain version does.
- A form that's refused because another tab changed or deleted its line says so, and changes nothing. Nor can a changed line be deleted from it. The details form saves only the fields that were changed.
- A rule that's typed but not picked holds up the save, and Escape or a reload asks before it loses what's in a form.
- An edit is refused if a level would then break a rule by itself. Including an upgrade in a level takes the plain version out of that level.
- Deleting a line asks just when others depend on it, and names them.
- An older quote always opens, keeps its costs, gives up no more than it must, and says what. One that keeps the rules opens just as it was saved.
- Each unreadable text is kept and warned of until it's discarded, even with two tabs or full storage, and downloads as it was stored.
- Each side can undo only its own steps, until the other side or another tab makes a change.

**Tried only by hand:** that the Print button asks the browser to print, that a long quote runs over several sheets, and that Back shows no costs when the browser has kept the page.

## The code

| In site/src | What's there |
|-|-|
| rules/ | Offers, quotes, prices and previews, with their claims. Begin at quote.stet and choosing.stet. bringing.stet keeps track of what an untick takes back, taking_on.stet works out an upgrade's rules, saved_quote.stet opens older quotes, and totals.stet and schedule.stet get from the subtotal to the payments |
| private/ | The saved project with its costs, the margins, the checks on the studio's forms, and the sample |
| client/, studio/ | The two views |
| store.stet | Saving, undo and unreadable quotes |

The page uses Stet's look, data_table, sortable, undo, uploads and icons, and its dialog, toasts, tabs, menus, tooltips, shortcuts and MultiSelect. The printout has plain tables in place of data_table, since it's a document: it has no column headers, and mustn't sort, fold or turn into cards.
