# Careful Mail Merge

Nobody proofreads six hundred letters, so mistakes hide in the rare ones. This page merges a member table with a letter, and picks the few samples that show every wording that the list will produce. Approve those, and the rest are approved with them. It runs in the browser, and keeps your mailing there.

It's written in Stet, whose pages are experimental. It has only been tried in Chromium.

    stet run --watch    # serves it at http://127.0.0.1:8080, and needs Node 22.15 or later
    stet test           # runs the tests, and with --scripts counts pages, reads Hebrew, switches tabs and times a long list, using Python 3.10 or later
    stet prove          # proves the claims

## Using it

The page opens on an example, with a typo in two of its 600 letters. **New** starts your own.

1. **Members:** paste a table from a spreadsheet, or choose a CSV file. When it changes, **Update the list** keeps your work, and **Paste a new table** starts over.
2. **Letter:** write passages, each for everyone or for those who meet a condition.
3. **Blanks:** a blank takes the column of its own name. Point it at another, or give everyone the same words. Tick **Optional** to close up its line where it's empty.
4. **Groups:** see who gets which passages.
5. **Proofread:** read and approve the samples.
6. **Repair:** mend the rows whose letters can't be finished.
7. **Print:** approved letters print one to a page. Mark them as printed, and they're left out for as long as they read the same.

| Write | For |
|-|-|
| `{Town}` | a blank, which holds the letter back if its cell is empty, unless it's optional and alone on its line |
| `{First name \| friend}` | a blank with a fallback |
| `{Boats: a boat / # boats}` | a plural, where `#` is the number |

A plural can't have a fallback. One with a bar in it is a mistyped blank, and holds its letters back as any other does.

A *wording* is one way that a passage comes out: with each fallback or without, with each optional line or without, and with each plural as zero, one or many. Each combination of those is a wording, so split a passage that has many, and there will be fewer samples.

### Optional blanks

- Where an optional blank has a line of a passage to itself, and a member's cell is empty, that line is left out of their letter, on the screen and on paper. The letter doesn't wait for repair on its account.
- The line is still the blank's own if it has spaces or invisible characters before or after it. If it has anything else, even a comma or another optional blank, an empty cell holds the letter back as usual.
- A cell is empty just when "is empty" finds it so. So a spreadsheet error or a blank with no column still waits for repair, and empty words for everyone leave the line out for everyone.
- A blank that's written with a fallback still gets it. Plurals are as they were, and so are the empty lines that you typed.
- The letter reads just as if the passage had been written without that line. A passage never starts or ends with spaces or empty lines, so any that this leaves at an end go too. A passage with no line left isn't in that letter, and a letter with no passage left waits for repair.
- Ticking changes no letter that was already complete, nor whether it's approved or printed. A letter that it completes waits for approval. Unticking sends just the letters that had such a line left out back to Repair, and what was printed is remembered.
- A tick belongs to the blank, however it's capitalized, in every passage. Each is one step of Undo, and lasts through a reload, an update of the list and a new table. Blanks start unticked, in an older saved mailing too.

### Hebrew and Arabic

These hold on the screen and on paper.

- A passage runs the way of its first letter outside braces. One with no such letter follows the first passage of that member's letter that has one, or else runs left to right.
- What fills a blank reads its own way, in the blank's place, and never moves the words around it. So does each line of a cell. In a passage with any right-to-left text, a tab in a cell is drawn as a space.

### Numbers

These hold in a cell, in a rule and in a plural's count.

- Wherever a number may have a space, any kind of space does. So "100 €" is a number with a no-break space too, and "1 200" isn't one with either.
- Nothing with a letter in it is a number, so "2E1" isn't.
- Nothing with a money sign and exactly three digits after its point is a number, so "€1.200" isn't. A plain "1.200" is 1.2.
- Where "is" or "is not" compares with a number, a cell that would only be a number without its commas and points, such as "0,00", leaves the rule undecided. Other words, and empty cells, simply differ from the number.

### Lines in a cell

- A line break in a cell is one and the same, however it's written, and whether it was pasted, chosen, typed or saved earlier. That takes in Windows and old Mac line ends, a vertical tab, a form feed and Unicode's own breaks.
- In any cell of a row, Shift+Enter starts a new line, and pasted lines stay lines. Enter alone saves the row, except in a cell that already had several lines, where it starts another.
- Coming to a cell by Tab or Shift+Tab selects all of its words if it holds one line at that moment, so that what you type or paste takes their place.
- Coming to a cell in any other way, or to one of several lines, selects nothing. A look at another of the browser's tabs leaves the caret or the selection as it was.
- Saving a row changes only the cells that you've altered, so moving through it without typing changes no cell, approval or mark.

### Odd values

Proofread points out cells that may be mistyped. It's only a notice, and changes neither the samples nor approval.

- It looks at each column that an "is" or "is not" rule compares with words rather than a number. A value there is odd if none of those rules names it, and three members at most have it. Values are alike just when "is" finds them so, and empty is a value.
- A column's odd values are listed with their counts, fewest first and then in the list's order: ten at most, and how many more. Each opens the letter of the first member who has it.

### Printing

- An approved letter counts as printed if it reads the same as the one last marked as printed for that member. Spaces at the end of a line, the paper and the type size make no difference. Every other approved letter prints, once.
- Printing the pile, by the Print button or the browser's own command, brings up **Mark as printed**. The offer stays in Print, and says how many letters it's for, until you mark them, print again, reload, or start a new table or mailing.
- Marking records just the letters that were sent, as they were sent, for those members who are still on the list. It approves nothing.
- Having been printed never gives a letter approval, or saves it from losing approval.
- The marks last through a reload. Undo takes back a marking, "Put them back on the pile" makes the letters that it counts print again, and a new table starts printing over.
- A letter that's too long for its page still prints. A warning names the first ten of those, in the order of printing, and says how many more there are. Choosing a name turns the pile to that letter.

### Updating the list

**Who is who**
- You choose one or more columns that both tables have, by name, whatever its capitals. Applying the update remembers the choice, which is offered again for a table that has all of those columns.
- A row matches a member if those cells are all alike, as "is" finds them: either all as they now stand, or all as they last came from a table. Two empty cells are alike.
- The update is refused, naming the rows and why, if a row's chosen cells are all empty, two rows are alike in them, a row matches two members, or a member matches two rows. So is a table with no column in common.
- Members keep their places and row numbers. A row that matches nobody joins at the end, in the table's order, with a number that nobody on this list has had.
- Members whom no row matches leave and are forgotten, unless you choose to keep them all.
- Someone you removed by hand stays out: a row that matches nobody on the list, but matches them, doesn't join. You can bring each back, as a joiner.

**Cells and columns**
- A matched member takes the table's cells, except that a cell you edited keeps your words while the table says exactly what it last said there. Once it says anything else, even your own words, the table wins and the edit is forgotten.
- A column that the table lacks stays, and is empty for joiners. A new column goes at the end, and is empty for members who have no row.
- Blanks keep their columns or their words for everyone. A blank with neither takes a new column of its name.

**Looking first**
- Before anything changes, you're shown who joins, leaves and stays out, the new and missing columns, the changed cells, your edits that are kept or overwritten, and the letters that lose approval, with which were printed. Each has its count, and opens to list them all. It says so if nothing would change.
- Cancel changes nothing, and applying is one step of Undo. The same table again, with the same choices, changes nothing.

**Approval and printing**
- Wordings that you've read stay read, and an unchanged letter keeps its approval. A changed letter, or a joiner's, waits for Approve or for repair, as after editing a row.
- Every member who stays keeps the record of their last printed letter.

All of this lasts through a reload. In a mailing from an older page, every cell counts as having come from the table.

### Limits

- A member who matches none of the conditions is approved along with the rest, unseen, and so is one for whom a whole passage is closed up. The notice misses a slip that four members share, or one in a column that's only compared in other ways.
- "Is not 0" is met by an empty cell, and by one that's no number, such as "£ -" or "CHF 0.00". Amounts are compared whatever their currencies, so "¥100" is at least "£100".
- An error in small letters, such as "#Name?" or "#Error", prints as words, and so does the Turkish "#YOK".
- A new table takes a repeated row, or a second row of headings, as a member. With commas between its cells, two ditto marks join the rows between them into one, and a table of one column is refused if a cell has a comma outside quotes.
- Suggested blanks come in the table's order, so `{Name` and Enter may write `{First name}`.
- The warning of long letters only covers the pile, so look at it before marking them as printed.
- A mailing from an older page keeps its marks, but for any that it had already dropped with an approval. If the rules for numbers change a letter there, it prints again, and keeps its approval if it's complete and has nothing unread.
- An older page's record of a printed letter may no longer match if a cell's lines were broken by anything but Windows or plain line ends, and the letter had changed since. Changed back, it prints again.
- An update knows people only by the chosen cells. If those change in the table, one member leaves and another joins, unprinted. If a number is given to someone else, they're taken for its old holder. Both show before you apply it. A renamed column is a missing one and a new one.
- If an update's table lacks an optional blank's column, a joiner's line is left out without a warning.
- Someone who is brought back has no record of printing, so their letter prints again, and the preview doesn't say so.
- Someone who was removed is known by the cells that they had then, so they'd join if you matched on a column that came later, or on a cell that has changed since.
- An older page didn't record edits or removals. So a table overwrites a repair that was made there, as a changed cell, and someone who was removed there joins again. If they were last on the list, their number may be used again.
- A reload loses a table, a row or a condition whose button hasn't been pressed, and a browser that's killed can lose its last minute.
- A mailing of over about 5 MB can't be saved, and the page says so. With 5,000 members, ten optional lines in one passage make each Approve take about 4 seconds, and 40 conditions make a title slow to type.

Two bugs from REVIEWS.md remain:

- A line that holds only a no-break space survives closing up. If it's all that's left of a letter, that prints as a blank page.
- Words for everyone lose a space at their end if you look at another of the browser's tabs while typing them.

## The rules, and what's proved

The rules are in site/src/rules, which has no vars or views. All the proofs below stop at the same places:

- They're about a letter's words. How those are laid out, on the screen and on paper, is only tested.
- Reading what you give the page is only tested: the pasted table, which column a blank names, what counts as a line break, which names or cells are alike, and whether a cell is empty, a number or a spreadsheet error.
- Undo, New and another tab's save replace the whole mailing, with its approvals and its record of printing. They're only tested, and so are saving, the counts, and which change each control makes.
- The proofs hold for a save that's been tampered with, but take its word for what has been read and printed.
- They don't cover a step that panics or runs out of memory.

**No letter leaves with an unfilled blank.** It's proved that:
- A brace that's typed in a passage is never printed, even from inside a fallback or a plural. Nor is a bar that's typed in a plural.
- Unless its line is left out, a blank is filled with its cell, its fallback, or the singular or plural that its number calls for. It's marked as a gap just when those words are missing or unusable.
- The letters handed over for printing are those of the approved members whose letters don't count as printed, once each and in the list's order. None has a gap, an undecided condition or an unread wording.
- The text handed over for a passage is all of its words and filled blanks, in order, and nothing else.

The rest of splitting a passage into its words and blanks is only tested. So is drawing one that has right-to-left text, which is done a piece at a time.

**Every passage that any recipient would get appears in at least one sample.** This is proved, and so is the same of every wording. A passage that's missing from a letter has no wording there, so no sample has to show the letter without it (see Limits). It's also proved that:
- Complete letters that share a wording leave out the same lines there, use the same fallbacks, and agree on zero, one or many.
- Each wording of a complete letter is in a sample that needs no repair.
- Each sample had a new wording when it was picked. There may be a smaller set.
- The letters that you're asked to read have every unread wording of every letter that's waiting.
- A condition combines its rules as "all" or "any" says, and a rule is undecided just when it's unfinished or its cell can't be used.

Whether a single rule then says yes or no is only tested.

**Editing a passage withdraws approval from exactly the letters that contain it.** This is proved for a change to its words or its condition, and for deleting it. The other passages, the table and the mapping stay as they were, and only that passage's wordings become unread. It's also proved that:
- Adding or renaming a passage withdraws nothing.
- Moving a passage or editing a row withdraws just the letters that change, and removing a row leaves the others alone.
- Remapping a blank makes every passage that prints it unread, and withdraws just the letters that change or have something unread.

**A line that's left out leaves no trace, and ticking changes no complete letter.** It's proved that:
- Given which lines a blank has to itself, one is left out just when its blank is ticked and "is empty" finds the cell so.
- The words and blanks that go into the letter are exactly those of the passage written without those lines.
- Ticking changes no letter that was complete, and nobody's approval or record of printing. Unticking withdraws just the letters that change. Neither alters another blank, the table, the passages or what's been read.
- Remapping a blank, an update and a new table keep every tick.

Telling which lines a blank has to itself is only tested. site/test/large_addresses.py closes up 5,000 addresses in Chromium, where a tick takes about half a second.

**Only Approve gives approval, and only marking says what's printed.** It's proved that:
- Approving a complete letter marks just its wordings as read, and approves exactly the complete letters that have nothing unread.
- No other change to a mailing approves a letter, or leaves a changed one approved.
- An approved letter is left off the pile just if it has the same fingerprint as the one last marked for its member.
- What's noted as sent is just the letters on the pile, each under its own member's number and stamp (see below).
- Marking records those letters as they were sent, for the members who have those numbers and stamps. It changes nobody's approval, and nobody else's record.
- Putting back forgets just the letters that counted as printed, and a new table forgets them all.
- No other change alters that record while the member stays on the list. Someone who leaves or is removed comes back without it, and prints again.

A fingerprint is 144 bits of SHA-256. It's only tested that letters share one just when they read the same, that an older page's repairs, approvals and marks are brought in, and that both ways of printing note what they send.

A new table or Undo can give a row's number to someone else, so the members who come in together get a random stamp. That a new table, a new mailing and an update each give one, and so when the offer ends, is only tested.

**An update approves nothing, and withdraws approval from exactly the letters that it changes.** This is proved, and so is that everyone who stays keeps the record of their last printed letter. It's also proved that:
- It's refused just when a row is empty or like another in the chosen columns, a row matches two members, or a member two rows. Otherwise each member is paired with the one row that matches them, if there is one.
- A member who stays keeps their number, and has only their own cells and their own row's, with edits kept or forgotten as the rule says. Those without a row leave, unless they're kept.
- The joiners are the rows that match nobody, less those that stay out. They end the list in the table's order, unapproved, unprinted and with new numbers.
- The passages and what's been read are untouched, and no blank loses its column or its words.
- The preview has exactly those who join, those who leave, the cells that change and the letters that lose approval. It says that nothing would change just when the members and the columns stay the same.

These parts of an update are only tested:
- What counts as a match: lining up the columns by name, and knowing a member by their chosen cells, both as they now stand and as they last came from a table.
- Remembering who was removed from one update to the next, until they're brought back.
- Keeping the members in order, and giving a blank a new column.
- The preview's lists of edits and columns, and the words of a refusal.
- That Apply saves what was previewed, and that the same table again changes nothing.

site/src/rules/update_sessions.tests compares sessions of updating with a plain model, and site/test/large_update.py updates 5,000 printed members in Chromium, where each step takes a second or two.

**These smaller rules are proved too:**
- A passage with a letter outside its braces runs the same way for everyone who shares its wording. Which way that is, how other passages follow it, and that a fill moves no words are only tested: site/test/directions.py reads where Chromium puts each character.
- The letters to repair are exactly the incomplete ones, and each member is in the one group that has their passages.
- The Print button first checks for a change in another tab. This proof rests on Stet's experimental model of a page. That the check notices a change, and that the browser's own Print command makes it too, are only tested.
- In a column that's looked at, exactly the odd values are found, in order, each with its count and its first member. Choosing the columns and their rules, and showing ten, are only tested.
- The blanks that are worked out for a new table keep their columns, if those names are still there. They keep their words for everyone, unless a column of the blank's name has just appeared. That the new table then uses them is only tested.

Everything else is only tested. site/src/rules/merges.tests compares whole merges with a plain model, from the pasted table to the printed words. site/test/one_to_a_page.py has Chromium print the example's 594 complete letters, and expects 594 pages on both sizes of paper. site/src/views/tabbing.tests compares keys and clicks in a row with a plain model, and site/test/caret.py leaves the page and comes back to it.

## Where the brief was silent

- A letter "contains" an edited passage if it has it before the edit or after. A title isn't printed, so renaming isn't an edit.
- Approval is of wordings, so it doesn't catch a wrong name or amount in a cell.
- A letter that changes without any new wording, as after a repair, waits for the next press of Approve. That clears all such letters.
- An empty line reads the same as a break between passages, so splitting a passage there prints nothing again. Invisible characters at the end of a line count as spaces. Any other change of character makes a different letter.
- A rule that compares with a number names no value for the notice of odd values, even if another rule compares that column with words.
- A save is checked as it's loaded. A letter that isn't fit to print loses its approval, and a save that repeats a passage's or a member's id isn't opened.
- Remapping a blank has every passage that prints it read again. A new table starts proofreading and printing over.
- The page doesn't guess. A letter waits for repair if it needs a number and finds an empty cell, "two" or "12,50", or if it needs a cell that says `#REF!`, `####` or the like. That takes in other languages' errors, such as `#BEZUG!`, but only the commonest translations of `#N/A`. To pass over empty cells, add the rule "is filled in".
- "Is" and "contains" ignore capitals, invisible characters and the kind or number of spaces between words. "Is" compares numbers by value. An empty cell "is not" anything.
- In a passage, braces always mean a blank. In a cell, or in words that everyone gets, they're printed as they are.
- A fallback or either side of a plural can't be empty. For a line that's optional, tick its blank, and for anything else use a passage with a condition.
- A table with tabs between its headings is split at its tabs. It's refused if quotes, such as ditto marks, seem to have run its cells together, and so is one with a tab in a cell.
- A short row is filled out with empty cells. A row with more cells than headings is refused, unless every row ends in the same empty ones.
- Rows are numbered from the first member, not counting the headings or empty lines.
- Undo goes back 50 steps, until the page is reloaded or another tab changes the mailing. Each visit to a field is one step.
- In matching, a spreadsheet error is alike with the same error, so that the same table matches twice. "0,00" isn't alike with "0".
- An update's preview counts an overwritten edit among the changed cells too, but not the cells of a new column. It lists an edit as kept only if the table has that cell, and lists apart those that the table now agrees with.
- Someone who is brought back no longer counts as removed, unless they're keeping another row out. A new table forgets the edits, the removed and the choice of columns.
- The offer to mark counts those who are still on the list, and goes if there are none. Printing an empty pile leaves it as it was, and undoing a new table brings it back.
- A tab that has missed another's change catches up, and asks you to press the button again. Typing goes in regardless, unless the other tab changed that same field.
- It's made for a club's list. With 5,000 members, each edit takes about half a second. Above 1,000, the envelopes change color without fading.

## Stet's parts

It uses the look, data_table, sortable, undo, uploads, icons, dialog, toasts, tabs, menus, tooltips, shortcuts and combobox. These were left:

- **data_table's grid** edits a record's fields, and pasted columns aren't known until the page runs. So a row is edited in a dialog, and those columns can be searched but not sorted.
- **code_view's CodeField** is for code, and a passage is prose.
- **diff_view** would show only what changed, and an edited passage should be read again whole. An update's changed cells are short, so their old and new words are shown side by side in a table.
- **combobox's MultiSelect** hides its options until it's opened. The columns to match on are few, so they're checkboxes.
- **panes** fill a box of a fixed size, and here the whole page scrolls, in one column on a phone.
