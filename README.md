# Quote With Optional Extras

A page for a studio to go over a proposal with its client, in three levels, with extras that can require, replace or exclude one another. It runs in the browser with no server, and opens on a sample. It's written in Stet, whose pages are experimental, and has been tried only in Chromium.

    stet run --watch    # serves the page, and prints its address
    stet test           # runs the tests, some of which need Chromium
    stet prove          # proves the claims

## Using it

- **With the client,** pick a level and tick extras. Each extra says what it would do to the total. One that brings or loses other lines is previewed first, with the reasons. **Finished quote** shows what **Print** puts on paper: the chosen scope, with the declined extras beneath.
- **Beforehand,** open **Studio view** to enter the lines, their private costs and their rules. It has the margin on each level and on the client's choice, a map of the rules, and a warning for any extra that nobody can pick.
- The browser keeps one quote, and **File** saves and opens others. Tabs share it, so the client can choose on one screen while you watch the margin on another.

## Questions that the brief leaves open

- **Does an upgrade meet a need for what it replaces?** Here it does. Packaging requires the Logo, and is satisfied by the Identity system that replaces it. An upgrade also replaces whatever its plain version replaces, but doesn't take on that version's requirements or exclusions.
- **What if an extra replaces something included?** The included line's price comes off, so the client pays the difference.
- **Can two upgrades of one line be sold together?** Yes, each at its full price, unless one excludes or replaces the other.
- **What if two lines replace each other?** They're alternatives, and either can be had in the other's place.
- **What if an extra excludes something included?** It can't be ticked, unless an upgrade takes that line's place.
- **What's a percentage taken of?** All the fixed-price work on the quote, and never another percentage. Tax isn't worked out.

## The rules that it keeps

**Proved,** of every quote:

- It never has two lines of which one excludes or replaces the other, nor a line beside an upgrade of its upgrade, however long the chain.
- It never has a line without what it requires, or an upgrade of that.
- It has all that its level includes, or an upgrade of it, and nothing that its level doesn't offer. Any choice that keeps these three rules is accepted.
- A line that the level includes is never billed as an extra, and having ticked it doesn't change the total. Nor is a plainer version of it billed, unless the two replace each other. No line is billed twice, and no extra unless it's ticked.
- The total is the sum of the lines, with each percentage rounded to the nearest cent.
- The declined extras are just the level's extras that the client gets neither as they are nor upgraded.
- A margin's price is the client's total, and its cost is that of the same lines. Those with no cost yet are counted.

**Proved,** of every change to one:

- A tick gives the client that extra, and is refused only if no quote at that level could have it. An untick takes the extra off and adds no other. Neither changes the level, and picking a level gives that level.
- Saving or deleting a line keeps the client's level, and gives them no extra that wasn't ticked already.
- None of those drops another extra that could have stayed beside the rest.
- A preview shows the very quote that a yes would give, with the right totals before and after, and lists every line that comes or goes. Its changes add up to the change in the total, as do the running summary's.
- When a line is saved, neither its cost nor any other makes a difference to the client's quote.

**Where the proofs stop:** they're about the figures and lists that the views are given, and not about what's drawn or which button does what. They cover each call that returns, so they don't say that the search ends, or how soon.

**Checked at run time:** an offer and a quote are checked when they're read from storage or a file, and an offer when it's edited. One that breaks a rule is refused, as is one with an upgrade that doesn't replace all that its plain version replaces.

**Checked by the compiler:** the code of the client's view and the printout can't get at the private costs. A quote has no field for them, and package.stet bars that code from the storage and from the functions that give them out.

**Only tested:**

- What the screens, the printout and the margins draw, including the profit and its percentage. They're compared with figures worked out by hand, and on random offers with rules/model.tests, a slow model that shares no code with the rules.
- A change that would bring or lose other lines waits for a yes.
- The search adds no extra needlessly, which is checked against trying every set of extras. It meets a need with the very line that's named if it can, and otherwise with the lowest-priced upgrade that fits. That may not make the cheapest quote.
- The client's screens and the paper are the same whatever the costs are, and printing gives the client's quote even from the studio's view.
- The studio's view opens only after a yes, and a reload closes it.
- If an edit takes an extra off the client's quote, the studio is told. Reordering the lines keeps the client's choice.
- Saving an upgrade fills in what its plain version replaces.
- An edit is refused if a level would then break a rule by itself. Including an upgrade in a level takes the plain version out of that level.
- Each side can undo only its own steps, until the other side or another tab makes a change.

**Not tested:** that the Print button opens the browser's dialog, and how the paper splits into sheets.

The studio's view has no password. The costs are in the browser's storage and in saved copies, unencrypted, so send a client the printout and not the file.

## The code

| In site/src | What's there |
|-|-|
| rules/ | Offers, quotes, prices and previews, with their claims. Begin at quote.stet and choosing.stet |
| private/ | The saved project with its costs, the margins, and the sample |
| client/, studio/ | The two views |
| store.stet | Saving and undo |

The page uses Stet's look, data_table, sortable, undo, uploads and icons, and its dialog, toasts, tabs, menus, tooltips, shortcuts and MultiSelect. The printout has a plain table in place of data_table, since it's a document: it has no column headers, and mustn't sort, fold or turn into cards.
