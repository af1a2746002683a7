# Quote With Optional Extras

This page lets a design studio go over a proposal with its client. The proposal comes in three levels, with optional extras that can require, replace or exclude one another. The client sees what each choice would change, and the studio has a view of its own for its costs and margins.

It runs in the browser, with no server, and opens on a sample. It's written in Stet, whose pages are experimental, and has been tried only in Chromium.

    stet run --watch    # serves the page, and prints its address
    stet test           # runs the tests, some of which need Chromium
    stet prove          # proves the claims

## How a meeting goes

The client picks Basic, Standard or Full, and ticks extras. The sample opens in Standard, at $10,560.

1. Tick **Stock images**. Its card said "+$495 to your total", which is its $450 and 10% for project management. No other line comes or goes, so the total becomes $11,055 at once.
2. Tick **Online shop**. This one moves other lines, so the page shows a preview and waits.

   | | Line | Change | Reason |
   |-|-|-:|-|
   | Adds | Multi-page site | +$4,600 | Required by Online shop |
   | | Online shop | +$3,800 | |
   | | Photography | +$1,600 | Required by Online shop |
   | Drops | One-page site | −$1,800 | Replaced by Multi-page site |
   | | Stock images | −$450 | Can't go with Photography |
   | Reprices | Project management | +$775 | 10% of the work: $1,005 → $1,780 |

3. Press **Make these changes**, and the total is $19,580. Unticking Online shop would now take the site and the photography back off with it.
4. Open **Finished quote** to see what **Print** puts on paper.

   | | Line | Amount |
   |-|-|-:|
   | Included in Standard | Discovery workshop | $1,200.00 |
   | | Identity system | $5,200.00 |
   | | Brand guidelines | $1,400.00 |
   | | Project management | $1,780.00 |
   | Chosen extras | Multi-page site | $4,600.00 |
   | | Online shop | $3,800.00 |
   | | Photography | $1,600.00 |
   | Total | | $19,580.00 |

   Beneath that it lists the declined extras, which are Subscriptions, Stock images, Packaging, Launch film and Rush delivery.

## How a studio enters its own offer

1. Open **Studio view**, and press **Show costs**.
2. Choose **File**, **New blank quote** and **Replace**. Then put in the names, the currency and the terms under **Edit details**.
3. Press **Add a line** for each piece of work. Give it a price and a private cost, as amounts or as percentages. Say whether each level includes it, has it as an extra or doesn't offer it, and pick the lines that it requires, replaces or excludes.
4. Set any **Discounts, tax and payments**. A line's own form can mark it as not taxed.
5. Look over the margins, the map of the rules, and any warning of an extra that nobody can pick. Then press **Client view**.

The browser keeps one quote, and **File** saves and opens others. Tabs share that quote, so the client can choose on one screen while you watch the margin on another.

## What's proved and what's only tested

The brief makes three promises.

1. **A quote never holds two conflicting options, or an option without what it requires.** That's proved of every quote that the page can hold. A line that replaces the required one also meets the need.
2. **What the level includes is never charged again as an extra.** That's proved too. Having ticked such a line doesn't change the total, and no line that it's an upgrade of is billed.
3. **Private costs never appear in the client's view or on the paper.** The compiler checks that the client's code can't reach them: a quote has no field for them, and package.stet bars that code from the storage and from the functions that give them out. It's proved that saving a line gives the client the same quote whatever the costs are. It's only tested that the screens and the paper stay the same, even when you print from the studio's view, and that a cost never shows however its form is left.

The sums are proved as well, and so is most of what a tick, an untick or a change of level does. But the proofs are about the figures and lists that the views are given. **What's drawn, and which button does what, is only tested,** against figures worked out by hand and against a slow model on random offers. Every change is saved and read back before it's shown, and it's only tested that this alters nothing. No proof says how soon a step ends, or that it never crashes.

Three things were tried only by hand: that Print asks the browser to print, that a long quote runs over several sheets, and that Back shows no costs when the browser has kept the page.

## The rules

Each rule is followed by how it's checked. "Tested" means that it's only tested.

### How lines go together

A line is an **upgrade** of a **plain version** if it replaces it, directly or through others, and isn't replaced by it. Lines that replace each other are **alternatives**. A **stand-in** for a line is an upgrade of it or an alternative to it.

- Two lines are never sold together if one excludes the other, if one replaces the other through any chain, or if both replace the same line. *Proved.* A line never conflicts with itself. *Tested.*
- A line is never sold without what it requires or a stand-in for that, which may be the line itself. Any stand-in will do, so a $50 alternative to Photography meets Online shop's need for it. *Proved.*
- An upgrade takes on its plain version's requirements and exclusions, whichever line an exclusion was entered on. *Proved.* Alternatives don't take on each other's rules, but an upgrade of either takes on those of both. *Tested.*
- A quote has each line that its level includes, or a stand-in in its place, and nothing that the level doesn't offer. Any choice that keeps all these rules is accepted. *Proved.* So an extra that excludes an included line can't be ticked, unless it or an alternative takes that line's place. *Tested.*
- A need that the client's lines don't meet is met by the line that's named, or else by the lowest-priced stand-in that fits. So a $100 upgrade that requires $5,000 of other work comes before a $200 one that requires none. No extra is added needlessly. *Tested.*

### Ticks, unticks and levels

An extra is **ticked** whether the client ticked it or the page added it.

- A tick gives the client that extra, and is refused only if no quote at that level could have it. An untick takes it off and adds no other extra, not even one that the tick dropped. Neither changes the level, and picking a level gives that level. Each of these steps ends. *Proved.*
- No tick, change of level or edit drops an extra that would still fit as it is. *Proved.* Of two that conflict, the newer pick stays, and one that's on the quote wins over one that was given up for an upgrade. *Tested.*
- A change of level adds what a ticked extra needs there. That stays, with no preview, back at a level that doesn't need it. *Tested.*
- A tick is remembered while the level includes its line, unless it's an orphan (see below). *Proved of ticks and changes of level, and tested of unticks and edits.* It's lost at a level that doesn't offer the line, with no preview if the client comes from one that includes it. So passing through Full and Basic can untick an extra in Standard. *Tested.*
- A preview shows the very quote that a yes would give, with the right totals, and lists every line that comes or goes. Its rows, with those for the discounts and the tax, add up to the change in the total, and the running summary's lines add up to the subtotal. *Proved.* Each row's own amount and its reason are right. *Tested.*
- Every other line that a tick or an untick moves counts as unasked. So does every billed extra that a change of level loses, and every unticked one that it would bill. *Proved.* A step waits for a yes just when it has something unasked. So a change in a discount or the tax doesn't call for one, and nor does billing a remembered tick again. *Tested.*
- The paper lists as declined just the extras that some quote at that level could have, and that the client gets neither as they are nor upgraded. *Proved.* So it lists an alternative that wasn't chosen, and an extra that merely conflicts with a pick, but Full's leaves off Stock images.

### What an untick takes back

An extra is **brought** when the page adds it unasked for another, directly or through others. Any other is **the client's own,** and both are priced and printed alike. A brought extra is an **orphan** once any that it was brought for is no longer ticked.

- What the client ticks is their own, and stays so through every tick, untick and change of level that keeps it. Any other extra that a tick adds is brought. *Proved.* So is one that a change of level adds, and it counts as brought for the newest pick that can't do without it. *Tested.*
- An untick drops only that extra, those that can't stay without it, and their orphans. It takes back all of the orphans if the rest can be sold without them. *Proved.* Otherwise just those that are needed stay, and count as brought for the extra that needs them. The preview says "Came with" and names the extra that the client ticked, unless the line goes for another reason anyway. *Tested.*
- Through a tick of another extra, a change of level or an edit, a brought extra that's still ticked stays brought unless it's an orphan. An orphan that's still billed as an extra becomes the client's own. So if a look at Basic drops Subscriptions, unticking Online shop afterward leaves the site and the photography. *Proved, but for an edit only of the step that refits the client's choice.*
- When an extra is unticked, can't stay without one that is, or is lost in any of those three ways, its orphans are unticked if the level includes them. *Proved, with the same exception.* If another extra needs one later, it's previewed and brought as usual. *Tested.*
- An extra stays brought through a level that includes it or what brought it, a reload, another tab, a saved copy and an undo. In a quote that was saved before the page kept track, every extra is the client's own. *Tested.*

### What the client pays

The total is worked out in this order. Each figure is rounded to the nearest cent, with half a cent going up, except a payment. *All five steps are proved.*

1. The subtotal is the sum of the quote's lines. No line is billed twice, no extra unless it's ticked, and no included line once a stand-in has taken its place, so the client pays the difference. A percentage is taken of the fixed-price work only.
2. A level's discount is a percentage of what that level's lines come to with no extras. It's never more than the subtotal.
3. The agreed discount is an amount, or a percentage of what's left. It never takes more than is left.
4. Tax is its rate of the taxable amount. That's what's left after both discounts, times the taxed lines' sum, over the subtotal.
5. Up to six payments add up to the total exactly. Each is its share, rounded down, and the first takes the cents left over.

These rules go with them.

- The total is the subtotal, less the discounts that are listed, plus the tax that's listed. No discount adds to it, and neither it nor a payment is below zero. *Proved.*
- Every total that the client sees, on the screen or on paper, has the discounts and the tax in it, and says so if some of it is tax. The summary begins at the level's lines at full price, and lists the discounts and the tax after the extras. *Tested.*
- A discount of 0 is the same as none. Any other is listed, even with nothing left to take, and so is a tax of 0%. The client sees what a discount takes, and a larger amount that was entered is kept for when the quote grows. *Tested.*
- Marking a line as not taxed marks no other, not even its upgrades, and keeps the client's choice. *Tested.*
- A margin's price is the client's total less the tax, so the tax makes no difference to it. Its cost is that of the same lines, and those with no cost yet are counted. *Proved.* The studio's view shows the profit, and warns of a loss but allows it. *Tested.*

### The studio's changes

- The studio's view opens only after a yes, and a reload or leaving the page closes it. *Tested.*
- What's typed is saved as it was, or the form says why not and saves nothing. A figure is a plain number, with no $ or % sign, and up to three decimals for a tax rate or two for anything else. One that can't be read stays in its field. A half-filled entry is refused, as are payments that don't add up to 100% and a rule that's typed but not picked. Escape or a reload asks before it loses what's in a form. *Tested.*
- A line's form has only what was entered for it, so editing a plain version changes its upgrades too. The cards, previews and warnings go by the requirements and exclusions that an upgrade takes on, but the map doesn't draw them. *Tested.*
- An edit is refused if a level would then break a rule by itself. *That's checked at every edit.* Including an upgrade in a level takes its plain version out of that level. *Tested.*
- Saving or deleting a line keeps the client's level, and gives them no extra that wasn't ticked. The id that's chosen for a new line is one that no other line has or names. *Proved.* The studio is told if an edit takes an extra off the quote, and reordering the lines keeps the client's choice. *Tested.*
- A line is deleted only if each line that requires it, or is an upgrade of it, is on the list for the studio's warning. *Proved.* The page asks just when there are some, and names them. The rules that name the line go with it. Its upgrades go on replacing what it replaced, and are freed from its requirements and exclusions, which the question doesn't list. *Tested.*
- An existing line's form is saved only if the line is still there, and opening it afresh would give the same form, cost and all. Saving it adds no line, and changes no other line's price or cost. *Proved.* If another tab has changed the line, Save line and Delete line are refused with a reason. If it has deleted the line, so is Save line, and Delete line just closes the form. *Tested.*
- Saving the discounts, tax and payments changes nothing else, and keeps any of them that another tab has changed meanwhile. *Proved.* If both tabs change the same one differently, the second is refused. The details form also saves only the fields that were changed. *Tested.*
- **New client, same lines** clears the last client's name, project, choice and agreed discount. **New blank quote** also clears the lines and the levels' discounts, and keeps the studio's own details, the tax and the payments. Both go by the quote as it stands when **Replace** is pressed. **Open the sample** keeps nothing. *Tested.*
- Each side can undo only its own steps, until the other side or another tab makes a change. *Tested.*

### Saved quotes

- A stored quote or a file is refused if a line breaks a rule that was entered on it, or an upgrade doesn't replace all that its plain version replaces. It's also refused if a discount or a rate is out of range, or its payments don't add up to 100%. *That's checked each time one is read, and it's proved that every quote that the page saves passes.*
- A quote that opens has every line that was read, with its name, its price and its rules. It has the same level, and no extra that wasn't ticked. *Proved.* It keeps its costs, and one that keeps today's rules opens just as it was saved, even from before there were discounts. *Tested.*
- A quote that was saved under older rules for upgrades always opens. A level keeps as many of its lines as will fit, and the rest become extras, unticked. Then the client's extras that don't fit come off. Both views say which, until someone dismisses that or starts on a new client. *Tested.*
- If the stored quote can't be read, the page says so and shows the sample. It keeps the old text and the warning, even with two tabs or full storage, until you discard the text in the studio's view. You can download it there just as it was stored. *Tested.* The step that discards it is taken only after a yes. *Proved.*

## Limits

- **The studio's view has no password.** The costs are in the browser's storage and in saved copies, unencrypted, so send a client the printout and not the file.
- **A step takes about 0.1 s with 60 lines,** be it a tick, a change of level or a reload, and up to 0.3 s when many ticks have upgrades. With 60 of 120 lines ticked and the other 60 their upgrades, it takes about 1.5 s, and with 100 of 200 it takes 12 s. These times were measured by hand, and the tests only check that offers of up to 24 services with upgrades soon finish.
- **A contrived offer may be slower still,** if many required lines each have several upgrades that exclude one another. An extra that requires 11 jobs, each with an upgrade for each of 10 days and no two on the same day, takes 2 s a step. With 12 jobs and 11 days it takes 15 s.
- **Two tabs can still get in each other's way, with no warning.** If both change the same detail, such as the terms, the second to save overwrites the first. An agreed discount that was typed before another tab chose **New client, same lines** can be saved for the new client.
- **There's one tax,** and it's added to the prices. The terms are printed as they were typed, so the studio has to keep them in step with the tax and the payments.
- **A browser that's set to German refuses a tax rate with three decimals,** whether it's typed as 8.875 or 8,875.
- **An earlier version of the page forgets what was brought** if it saves the quote, so every extra is then the client's own.
- **The built page doesn't open from a file.** It needs no server of its own, but has to be put on one that serves static files.

## The code

| In site/src | What's there |
|-|-|
| rules/ | These are the offers, quotes, prices and previews, with their claims. Begin at quote.stet and choosing.stet. bringing.stet has what an untick takes back, reach.stet whether an extra can be had, and search.stet finds what has to go with it |
| private/ | These are the saved project with its costs, the margins, the sample and the studio's forms. stale_forms.stet has what a form does about another tab's change |
| client/, studio/ | These are the two views |
| store.stet | This has saving, undo and unreadable quotes |

Tests lie beside what they test, and app.tests runs this file's examples. They share helpers.tests for the page and rules/fixtures.tests for lines and quotes. rules/model.tests is the slow model, which shares no code with the rules.

The page uses Stet's look, data_table, sortable, undo, uploads and icons, and its dialog, toasts, tabs, menus, tooltips, shortcuts and MultiSelect. The printout has plain tables in place of data_table, since it's a document: it has no column headers, and mustn't sort, fold or turn into cards.
