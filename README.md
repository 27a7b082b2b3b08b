# Careful Mail Merge

Nobody proofreads six hundred letters, so mistakes hide in the rare ones. This page merges a member table with a letter, and picks the few samples that show every wording that the list will produce. Approve those, and the rest are approved with them. It runs in the browser, and keeps your mailing there.

It's written in Stet, whose pages are experimental. It has only been tried in Chromium.

    stet run --watch    # serves it at http://127.0.0.1:8080, and needs Node 22.15 or later
    stet test           # runs the tests
    stet prove          # proves the claims

## Using it

The page opens on an example, with a typo in two of its 600 letters. **New** starts your own.

1. **Members:** paste a table from a spreadsheet, or choose a CSV file.
2. **Letter:** write passages, each for everyone or for those who meet a condition.
3. **Blanks:** a blank takes the column of its own name. Point it at another, or give everyone the same words.
4. **Groups:** see who gets which passages.
5. **Proofread:** read and approve the samples.
6. **Repair:** mend the rows whose letters can't be finished.
7. **Print:** approved letters print one to a page. Mark them as printed, and the next run has only new and changed ones.

| Write | For |
|-|-|
| `{Town}` | a blank, which holds the letter back if its cell is empty |
| `{First name \| friend}` | a blank with a fallback |
| `{Boats: a boat / # boats}` | a plural, where `#` is the number |

A *wording* is one way that a passage comes out: with each fallback or without, and with each plural as zero, one or many.

## The rules, and what's proved

The rules are in site/src/rules, which has no vars or views. The proofs cover calls that return, and not those that panic or run out of memory.

**No letter leaves with an unfilled blank.** It's proved that every blank is either filled with something visible or marked as a gap, that a usable cell is copied as it is, and that no letter handed over for printing has a gap, an undecided condition or an unread wording. That holds for a save that's been tampered with too. Finding the blanks in a passage, looking up their cells, choosing a plural, and deciding what's visible or a spreadsheet error are only tested.

**Every passage that any recipient would get appears in at least one sample.** This is proved, and so is the same of every wording. It's also proved that a complete letter's wordings are all in complete samples, and that each sample adds something to those picked before it. The set is small, but may not be the smallest. Judging who meets a condition is only tested.

**Editing a passage withdraws approval from exactly the letters that contain it.** This is proved for a change to its words or its condition. Adding, moving, renaming or deleting a passage, remapping a blank and editing a row are proved never to leave a changed letter approved. Which of the other letters keep their approval then is only tested.

It's also proved that approving a complete letter marks just its wordings as read, and approves exactly the complete letters that have nothing unread.

Everything else is only tested: what a pasted table is read as, the groups and counts, saving, Undo, and all that's drawn or printed. The pages were counted by hand, in Chromium's PDFs: 594 letters made 594 pages, on both sizes of paper.

## Where the brief was silent

- A letter "contains" an edited passage if it has it before the edit or after. A title isn't printed, so renaming isn't an edit.
- Approval is of wordings, so it doesn't catch a wrong name or amount in a cell.
- A letter that changes without any new wording, as after a repair, waits for the next press of Approve. That clears all such letters.
- Remapping a blank has every passage that prints it read again. A new table starts proofreading and printing over.
- The page doesn't guess. A letter waits for repair if it needs a number and finds an empty cell, "two" or "12,50", or if it needs a cell that says `#REF!` or the like. To pass over empty cells, add the rule "is filled in".
- "Is" ignores capitals and compares numbers by value. An empty cell "is not" anything.
- Braces always mean a blank, and a fallback or either side of a plural can't be empty. For something optional, use a passage with a condition.
- A letter that's too long for a page is warned of, and runs on to a second page without being cut.
- Rows are numbered from the first member, not counting the headings or empty lines.
- Undo goes back 50 steps, until the page is reloaded or another tab changes the mailing.
- It's made for a club's list. With 5,000 members, each edit takes about half a second.

## Stet's parts

It uses the look, data_table, sortable, undo, uploads, icons, dialog, toasts, tabs, menus, tooltips, shortcuts and combobox. These were left:

- **data_table's grid** edits a record's fields, and pasted columns aren't known until the page runs. So a row is edited in a dialog, and those columns can be searched but not sorted.
- **code_view's CodeField** is for code, and a passage is prose.
- **diff_view** would show only what changed, and an edited passage should be read again whole.
- **panes** fill a box of a fixed size, and here the whole page scrolls, in one column on a phone.
