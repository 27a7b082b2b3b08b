# Careful Mail Merge

This web page is for a club secretary who has to send much the same letter to every member. You paste in your member table and write the letter once, with blanks for names and amounts, and passages that only some members get.

Nobody proofreads six hundred letters, so mistakes hide in the rare ones. The page picks a few samples that between them show every way that each passage comes out. When you've approved those, the rest are approved with them, and they print one to a page. There's no server, and your mailing stays in your browser.

## From a table to paper

You need Stet, and Node 22.15 or later. Run this in the project's folder, and open http://127.0.0.1:8080. Stet's pages are experimental, and this one has only been tried in Chromium.

    stet run --watch

The page opens on a rowing club's mailing, with a typo in two of its 600 letters. To make a small one of your own:

1. Press **New**, then **An empty mailing**, then **Replace**.
2. Paste this table into the box, and press **Use this table**. Cells copied from a spreadsheet work too, and so does a CSV file.

   ```
   Name,Boats,Owed
   Ada,1,0
   Bo,2,£12
   Cy,1,0
   ```

3. You're now in **Letter**. For each of these three lines, press **Add a passage** and type the line.

   ```
   Dear {Name},
   We have kept {Boats: a rack / # racks} for you.
   You still owe {Owed}.
   ```

4. The third passage is still open. Press its **Everyone** button, and then **Add a rule**. Choose "Owed" and "is more than", type 0, and press **Apply**.
5. Open **Proofread**, which has two samples. Read Ada's and press **Approve**. That approves Cy's too, since it has the same wordings. Press **Next**, read Bo's, and press **Approve**.
6. Press **Go on to print**, and then **Print 3 letters**. These come out, each on its own page:

   | Page 1 | Page 2 | Page 3 |
   |-|-|-|
   | Dear Ada, | Dear Bo, | Dear Cy, |
   | We have kept a rack for you. | We have kept 2 racks for you. | We have kept a rack for you. |
   | | You still owe £12. | |

7. Press **Mark as printed**. Those letters are now left off the *pile*, which is what's waiting to print, for as long as they read the same.

This example passes over three of the page's steps. **Blanks** says where each blank gets its words, **Groups** shows who gets which passages, and **Repair** lists the rows whose letters can't be finished. When your table changes, go to **Members**, where **Update the list** keeps your work and **Paste a new table** starts over.

## What's proved, and what's only tested

Stet's compiler proves the following for every table and every letter. A *wording* is one way that a passage comes out, such as with "a rack" or with "2 racks".

**No letter leaves with an unfilled blank.** The letters handed over for printing are just the approved ones that don't count as printed, once each and in the list's order. None has a gap, an undecided condition or an unread wording. Unless its line is left out, each blank has its cell, its fallback, or the singular or plural that its number calls for, and it's a gap just when those are missing or unusable. A passage's text is its words and filled blanks, in order. No brace that's typed in a passage is printed, nor a bar that's typed in a plural. The rest of splitting a passage into words and blanks is only tested.

**Every passage that anyone would get appears in a sample,** and so does every wording. A complete letter's wordings are in samples that need no repair, and the letters that you're asked to read have every unread wording that keeps someone waiting. Complete letters that share a wording leave out the same lines there, use the same fallbacks, and agree on zero, one or many. Each sample had a new wording when it was picked, though there may be a smaller set.

**Editing a passage withdraws approval from exactly the letters that contain it.** That covers its words, its condition and deleting it, and only that passage has to be read again. Adding or renaming a passage withdraws nothing, and removing a row leaves the others alone. Moving a passage, editing a row or unticking Optional withdraws just the letters that change. Remapping a blank withdraws just those that change or now have something unread.

**Only Approve gives approval, and only marking says what's printed.** Approve takes one complete letter's wordings as read, and approves exactly the complete letters that have nothing unread. No other change approves a letter, or leaves a changed one approved. What's noted as sent is just the pile, and marking records those letters as they were sent, changing no approval and nobody else's record. While a member stays on the list, only putting letters back or a new table alters that record otherwise. It's only tested that letters share a fingerprint (144 bits of SHA-256) just when they read the same, that both ways of printing note what they send, and that the offer to mark ends when row numbers go to other people.

**An update approves nothing, and withdraws approval from exactly the letters that it changes.** It's refused just when it's unclear who is who. Otherwise everyone who stays keeps their number and their last printed letter, and has only their own cells and their own row's. Who joins, who leaves and which edits are kept all follow the rules below, and the passages, what's been read and the blanks' sources are kept. The preview has exactly the joiners, the leavers, the changed cells and the letters that lose approval, and is right about whether the members or the columns change. These parts are only tested: what counts as a match, remembering who was removed, the members' order, giving a blank a new column, the preview's other lists, the words of a refusal, that Apply saves what was previewed, and that the same table again changes nothing.

**A line that's left out leaves no trace.** A blank's own line goes just when the blank is ticked and its cell is empty, and the passage then has exactly the words and blanks that it would without that line. Ticking changes no complete letter, approval or mark, and ticks outlast remapping, an update and a new table. Telling which lines a blank has to itself is only tested.

These smaller rules are proved too:

- The letters to repair are exactly the incomplete ones, and each member is in the one group that has their passages.
- A condition combines its rules as "all" or "any" says, and a rule is undecided just when it's unfinished or its cell can't be used. Whether it otherwise says yes or no is only tested.
- A passage with a letter outside its braces runs the same way for everyone who shares its wording. Which way that is, and that a fill moves no words, are only tested.
- In a column that's looked at, exactly the odd values are found, in order, with their counts and first members. Choosing the columns and their rules, and showing ten, are only tested.
- The blanks that are worked out for a new table keep their columns and their words, as the rule below says. That the new table then uses them is only tested.
- The Print button first checks for a change in another tab. This proof rests on Stet's experimental model of a page. That the check notices a change, and that the browser's own Print command makes it too, are only tested.

**Everything else is only tested.** That includes:

- how words are laid out, on the screen and on paper;
- reading what you give the page: the table, which column a blank names, what's a line break, which names or cells are alike, and whether a cell is empty, a number or a spreadsheet error;
- saving, and bringing in an older page's repairs, approvals and marks;
- Undo, New and another tab's save, each of which replaces the whole mailing;
- the counts, and which change each control makes.

The proofs hold for a save that's been tampered with, but take its word for what has been read and printed. They don't cover a step that panics or runs out of memory.

## The rules

### The table

- A table with tabs between its headings is split at its tabs. It's refused if quotes, such as ditto marks, seem to have run its cells together, and so is one with a tab in a cell.
- A short row is filled out with empty cells. A row with more cells than headings is refused, unless every row ends in the same empty ones.
- Rows are numbered from the first member, not counting the headings or empty lines.
- A line break in a cell is one and the same, however it's written, and whether it was pasted, chosen, typed or saved earlier. That takes in Windows and old Mac line ends, a vertical tab, a form feed and Unicode's own breaks.
- A new table starts proofreading and printing over, and forgets your edits, who was removed and the columns to match on. A blank keeps its column if that name is still there, and its words for everyone unless a column of its name has just appeared.

### Editing a row

- Shift+Enter starts a new line in any cell, and pasted lines stay lines. Enter alone saves the row, except in a cell that already had several lines, where it starts another.
- Coming to a cell by Tab or Shift+Tab selects all of its words if it holds one line at that moment, so that what you type or paste takes their place. Coming to it in any other way, or to one of several lines, selects nothing. A look at another of the browser's tabs leaves the caret or the selection as it was.
- Saving changes only the cells that you've altered, so moving through a row without typing changes no cell, approval or mark.

### Blanks

| Write | For |
|-|-|
| `{Town}` | a blank |
| `{First name \| friend}` | a blank with a fallback, for an empty cell |
| `{Boats: a boat / # boats}` | a plural, where `#` is the number |

- A blank takes the column of its own name. You can point it at another, or give everyone the same words.
- In a passage, braces always mean a blank. In a cell, or in words for everyone, they're printed as they are.
- A fallback or either side of a plural can't be empty, so use an optional blank or a passage with a condition. A plural can't have a fallback, and one with a bar in it is a mistyped blank.
- A letter waits for repair if it has a mistyped blank, a blank with no column, an empty cell with no fallback (unless that line is left out), an undecided condition, or no passage at all.
- So does one that needs a cell that says `#REF!`, `####` or the like. That takes in other languages' errors, such as `#BEZUG!`, but only the commonest translations of `#N/A`.

### Optional blanks

- Where a blank that's ticked as **Optional** has a line of a passage to itself, and a member's cell is empty, that line is left out of their letter, on the screen and on paper.
- Spaces or invisible characters may share the line. If anything else does, even a comma or another optional blank, an empty cell holds the letter back. The tick doesn't apply where the blank is written with a fallback or as a plural.
- A cell is empty just when "is empty" finds it so. So a spreadsheet error or a blank with no column waits for repair, and empty words for everyone leave the line out for everyone.
- The letter reads just as if the passage had been written without that line. The empty lines that you typed stay, but a passage never starts or ends with spaces or empty lines. A passage with no line left isn't in that letter.
- Ticking changes no letter that was complete, nor whether it's approved or printed, and one that it completes waits for approval. Unticking sends just the letters that had such a line left out back to Repair.
- Blanks start unticked. A tick belongs to the blank, however it's capitalized, in every passage, and lasts through an update and a new table.

### Conditions and numbers

- A passage is for everyone, or for those who meet all of its rules or any of them.
- "Is" and "contains" ignore capitals, invisible characters and the kind or number of spaces between words. "Is" compares numbers by value. An empty cell "is not" anything.
- Numbers are read alike in a cell, in a rule and in a plural's count. A letter waits for repair if it needs a number and finds an empty cell, "two" or "12,50". To pass over empty cells, add the rule "is filled in".
- Wherever a number may have a space, any kind of space does. So "100 €" is a number with a no-break space too, and "1 200" isn't one with either.
- Nothing with a letter in it is a number, so "2E1" isn't. Nor is anything with a money sign and exactly three digits after its point, such as "€1.200". A plain "1.200" is 1.2.
- Where "is" or "is not" compares with a number, a cell that would only be a number without its commas and points, such as "0,00", leaves the rule undecided. Other words, and empty cells, simply differ from the number.

### Hebrew and Arabic

These hold on the screen and on paper.

- A passage runs the way of its first letter outside braces. One with no such letter follows the first passage of that member's letter that has one, or else runs left to right.
- What fills a blank reads its own way, in the blank's place, and never moves the words around it. So does each line of a cell. In a passage with any right-to-left text, a tab in a cell is drawn as a space.

### Proofreading and approval

- A passage has a wording for each combination of its fallbacks (used or not), its optional lines (in or out) and its plurals (zero, one or many). Split a passage that has many, and there will be fewer samples.
- Approval is of wordings, so it doesn't catch a wrong name or amount in a cell.
- A letter "contains" an edited passage if it has it before the edit or after. A title isn't printed, so renaming isn't an edit. Remapping a blank has every passage that prints it read again.
- A letter that changes without any new wording, as after a repair or an update, waits for the next press of Approve. That clears all such letters.

Proofread also points out *odd values*, which may be mistyped. That's only a notice, and changes neither the samples nor approval.

- It looks at each column that an "is" or "is not" rule compares with words. A value there is odd if none of those rules names it, and three members at most have it. A rule that compares with a number names no value. Values are alike just when "is" finds them so, and empty is a value.
- A column's odd values are listed with their counts, fewest first and then in the list's order: ten at most, and how many more. Each opens the letter of the first member who has it.

### Printing

- An approved letter counts as printed if it reads the same as the one last marked as printed for that member. Every other approved letter is on the pile, and prints once.
- Spaces and invisible characters at the end of a line, the paper and the type size make no difference to how a letter reads. An empty line reads as a break between passages does, so splitting a passage there prints nothing again. Any other change of character makes a different letter.
- Printing the pile, by the Print button or the browser's own command, brings up **Mark as printed**. The offer stays in Print until you mark the letters, print again, reload, or start a new table or mailing. Printing an empty pile leaves it as it was, and undoing a new table brings it back.
- The offer says how many of those who were sent a letter are still on the list, and goes if there are none. Marking records just their letters, as they were sent.
- Neither marking nor having been printed gives a letter approval, or saves it from losing approval.
- A member keeps the record of their last printed letter for as long as they stay on the list, whatever becomes of their letter. But Undo takes back a marking, **Put them back on the pile** makes the letters that it counts print again, and a new table forgets every mark.
- A letter that's too long for its page still prints. A warning names the first ten of those, in the order of printing, and says how many more there are. Choosing a name turns the pile to that letter.

### Updating the list

**Who is who**
- You choose one or more columns that both tables have, by name, whatever its capitals. Applying the update remembers the choice, which is offered again for a table that has all of those columns.
- A row matches a member if those cells are all alike, as "is" finds them: either all as they now stand, or all as they last came from a table. Two empty cells are alike, and so are two of the same spreadsheet error. "0,00" isn't alike with "0".
- The update is refused, naming the rows and why, if a row's chosen cells are all empty, two rows are alike in them, a row matches two members, or a member matches two rows. So is a table with no column in common.
- Members keep their places and row numbers. A row that matches nobody joins at the end, in the table's order, with a number that nobody on this list has had.
- Members whom no row matches leave and are forgotten, unless you choose to keep them all.
- Someone you removed by hand stays out: a row that matches nobody on the list, but matches them, doesn't join. You can bring each back, as a joiner. They then no longer count as removed, unless they're keeping another row out.

**What changes**
- A matched member takes the table's cells, except that a cell you edited keeps your words while the table says exactly what it last said there. Once it says anything else, even your own words, the table wins and the edit is forgotten.
- A column that the table lacks stays, and is empty for joiners. A new column goes at the end, and is empty for members who have no row.
- Blanks keep their columns or their words for everyone. A blank with neither takes a new column of its name.
- Wordings that you've read stay read, and an unchanged letter keeps its approval. A changed letter, or a joiner's, waits for Approve or for repair.

**Looking first**
- Before anything changes, you're shown who joins, leaves and stays out, the new and missing columns, the changed cells, your edits that are kept or overwritten, and the letters that lose approval, with which were printed. Each has its count, and opens to list them all. It says so if nothing would change.
- An overwritten edit counts among the changed cells too, but a new column's cells don't. An edit is listed as kept only if the table has that cell, and those that the table now agrees with are listed apart.
- Cancel changes nothing. Nor does the same table again, with the same choices.

### Saving, Undo and other tabs

- The whole mailing lasts through a reload, with its ticks, approvals and marks, and all that an update remembers. So do the paper and the type size.
- A save is checked as it's loaded. A letter that isn't fit to print loses its approval, and a save that repeats a passage's or a member's id isn't opened.
- Undo goes back 50 steps, until the page is reloaded or another tab changes the mailing. Each visit to a field is one step, and so is each tick and each update.
- A tab that has missed another's change catches up, and asks you to press the button again. Typing goes in regardless, unless the other tab changed that same field.

### Mailings from older pages

- Such a mailing keeps its repairs, approvals and marks, but for any mark that the older page had already dropped with an approval. If it's from before optional blanks, none is ticked.
- If today's rules for numbers change a printed letter, it prints again, and keeps its approval if it's complete and has nothing unread. One that had a plural with a bar waits for repair. Either way, the mark stays with the words that were sent.
- The record of a printed letter may no longer match if a cell's lines were broken by anything but Windows or plain line ends, and the letter had changed since. Changed back, it prints again.
- Pages from before **Update the list** recorded no edits or removals, so every cell counts as having come from the table. An update overwrites a repair that was made there, as a changed cell, and someone who was removed there joins again. If they were last on the list, their number may be used again.

## Limits

- A member who matches none of the conditions is approved along with the rest, unseen, and so is one for whom a whole passage is closed up. The notice of odd values misses a slip that four members share, or one in a column that's only compared in other ways.
- "Is not 0" is met by an empty cell, and by one that's no number, such as "£ -" or "CHF 0.00". Amounts are compared whatever their currencies, so "¥100" is at least "£100".
- An error in small letters, such as "#Name?" or "#Error", prints as words, and so does the Turkish "#YOK".
- A new table takes a repeated row, or a second row of headings, as a member. With commas between its cells, two ditto marks join the rows between them into one, and a table of one column is refused if a cell has a comma outside quotes.
- Suggested blanks come in the table's order, so `{Name` and Enter may write `{First name}`.
- The warning of long letters only covers the pile, so look at it before marking them as printed.
- An update knows people only by the chosen cells. If those change in the table, one member leaves and another joins, unprinted. If a number is given to someone else, they're taken for its old holder. Both show before you apply it. A renamed column is a missing one and a new one.
- If an update's table lacks an optional blank's column, a joiner's line is left out without a warning.
- Someone who was removed is known by the cells that they had then, so they'd join if you matched on a column that came later, or on a cell that has changed since. If you bring them back, their letter prints again, and the preview doesn't say so.
- A reload loses a table, a row or a condition whose button hasn't been pressed, and a browser that's killed can lose its last minute.
- It's made for a club's list. A mailing of over about 5 MB can't be saved, and the page says so. Above 1,000 members, the envelopes change color without fading. With 5,000, an edit takes about half a second and each step of an update a second or two. There ten optional lines in one passage make each Approve take about 4 seconds, and 40 conditions make a title slow to type.

Two bugs are known:

- A line that holds only a no-break space survives closing up. If it's all that's left of a letter, that prints as a blank page.
- Words for everyone lose a space at their end if you look at another of the browser's tabs while typing them.

## Working on the code

    stet prove             # proves the claims
    stet test              # runs the tests
    stet test --scripts    # also runs site/test, which needs Chromium and Python 3.10 or later

- **site/src/rules** has the rules and their claims, and no vars or views. Only mailings.stet can change a mailing. members.stet has what's kept for each member, pile.stet what's to print, saves.stet what's saved, and old_saves.stet lists the older pages.
- **site/src/desk.stet** holds the mailing that's open, and **site/src/views** draws it.
- **Tests** share rules/fixtures.tests, page_helpers.tests and views/update_helpers.tests. merges.tests, reprints.tests, update_sessions.tests and tabbing.tests compare the code with plain models. app.tests follows the example above.
- **site/test** drives the built page. It counts printed pages, reads where Hebrew is drawn, switches tabs and times 5,000 members.

Of Stet's parts, the page uses the look, data_table, sortable, undo, uploads, icons, dialog, toasts, tabs, menus, tooltips, shortcuts and combobox. These were left:

- **data_table's grid** edits a record's fields, and pasted columns aren't known until the page runs. So a row is edited in a dialog, and those columns can be searched but not sorted.
- **code_view's CodeField** is for code, and a passage is prose.
- **diff_view** would show only what changed, and an edited passage should be read again whole. An update's changed cells are short, so their old and new words are shown side by side in a table.
- **combobox's MultiSelect** hides its options until it's opened. The columns to match on are few, so they're checkboxes.
- **panes** fill a box of a fixed size, and here the whole page scrolls, in one column on a phone.
