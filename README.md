# Quote With Optional Extras

A page for a studio to go over a proposal with its client, in three levels, with extras that can require, replace or exclude one another. It runs in the browser with no server, and opens on a sample. It's written in Stet, whose pages are experimental, and has been tried only in Chromium.

    stet run --watch    # serves the page, and prints its address
    stet test           # runs the tests, some of which need Chromium
    stet prove          # proves the claims

## Using it

- **With the client,** pick a level and tick extras. Each extra says what it would do to the total. One that brings or loses other lines is previewed first, with the reasons. **Finished quote** shows what **Print** puts on paper: the chosen scope, with the declined extras beneath.
- **Beforehand,** open **Studio view** to enter the lines, their private costs and their rules. It has the margin on each level and on the client's choice, a map of the rules, and a warning for any extra that nobody can pick.
- The browser keeps one quote, and **File** saves and opens others. Tabs share it, so the client can choose on one screen while you watch the margin on another.

## Questions that the brief leaves open

- **Does an upgrade meet a need for what it replaces?** Here it does. Packaging requires the Logo, and is satisfied by the Identity system that replaces it. An upgrade also replaces whatever its plain version replaces, but doesn't take on that version's requirements or exclusions.
- **What if an extra replaces something included?** The included line's price comes off, so the client pays the difference.
- **What if it excludes something included?** It can't be ticked, unless an upgrade takes that line's place.
- **What's a percentage taken of?** All the fixed-price work on the quote, and never another percentage. Tax isn't worked out.

## The rules that it keeps

**Proved,** for every offer and every choice:

- A quote never has two lines of which one excludes or replaces the other.
- A quote never has a line without what it requires, or an upgrade of that.
- A quote has all that its level includes, or an upgrade of it, and nothing that its level doesn't offer.
- A line that the level includes is never billed as an extra, and having ticked it doesn't change the total. No line is billed twice.
- The total is the sum of the lines, with each percentage rounded to the nearest cent.
- The changes in a preview, or in the running summary, add up to the change in the total.
- The declined extras are just the level's extras that the client gets neither as they are nor upgraded.

The first two hold because a quote is checked whenever one is made, or read from storage or a file. The search that works out what to add and drop is only tested: on random offers it's compared with trying every set of extras, to see that it refuses only what's impossible, and adds and drops nothing needlessly.

**Checked by the compiler:** the code of the client's view and the printout can't get at the private costs. A quote has no field for them, and package.stet bars that code from the storage and from the functions that give them out.

**Only tested:**

- What the screens and the printout draw, and the studio's margins.
- The client's screens are the same whatever the costs are, and printing gives the client's quote even from the studio's view.
- The studio's view opens only after a yes, and a reload closes it.
- Unticking an extra never adds another, and nor does an edit by the studio. If an edit takes an extra off the client's quote, the studio is told.
- An edit is refused if a level would then break a rule by itself. Including an upgrade in a level takes the plain version out of that level.
- Each side can undo only its own steps, until the other side or another tab makes a change.

The studio's view has no password. The costs are in the browser's storage and in saved copies, unencrypted, so send a client the printout and not the file.

## The code

| In site/src | What's there |
|-|-|
| rules/ | Offers, quotes, prices and previews, with their claims. Begin at quote.stet |
| private/ | The saved project with its costs, the margins, and the sample |
| client/, studio/ | The two views |
| store.stet | Saving and undo |

The page uses Stet's look, data_table, sortable, undo, uploads and icons, and its dialog, toasts, tabs, menus, tooltips, shortcuts and MultiSelect. The printout has a plain table in place of data_table, since it's a document: it has no column headers, and mustn't sort, fold or turn into cards.
