# Reviews

## 2027-01-08, of commit 8add3e0

I read all the code, and drove the built page in Chromium. I tried optional lines at the ends of a passage and beside spaces, slips and plurals; ticking with Undo, a reload, a double click, two tabs and letters already printed; typing, the Insert menus and conditions; New and getting the mailing back; a save cut short and one too large to keep; updates, removals and bringing back; odd quotes, separators, line ends, numbers and scripts in a table; 960 letters near a page's length, against the PDF's page count; and 5,000 members with up to ten optional lines. None of the spec's three rules broke.

### Bugs, worst first

**1. A name in Hebrew or Arabic script scrambles the rest of that member's letter, which is approved unseen.**

- Input: paste this table, and write the passages "{Name} / {Street} / {Town}" (on three lines) and "Thank you, {Name}. 2 cards are enclosed." Approve the one sample, which is Ada's, and print.

      Name,Street,Town
      Ada,1 Mill Lane,Ely
      דוד לוי,12-14 Lock Row,Bath

- Right: the second letter reads as the sample does, with his own cells in the blanks. The samples are meant to show every way that a passage comes out, and a name shouldn't move the words around it.
- Seen, on the pile and with the print styles: his address is at the right margin, and its street reads "Lock Row 12-14". From left to right, the sentence reads "Thank you, 2 .", his name, and "cards are enclosed." With an Arabic name, a passage that starts with {Name} is turned round whole, so that its line "25 pounds, please!" reads "!pounds, please 25". Nothing warns of it.

**2. The same table, chosen as a file and later pasted, undoes a repair.**

- Input: choose a CSV file with this text, where `\r\n` is a Windows line end. Write the passage "{Name} / {Address}". Mend Bo's "Rwo" to "Row", then approve, print and mark both letters. Update the list by pasting the file's own text, matching on No.

      No,Name,Address\r\n1,Ada,"1 Mill Lane\r\nEly"\r\n2,Bo,"2 Lock Rwo\r\nBath"\r\n

- Right: nothing changes. README.md says that the same table again changes nothing, and that an edit is kept while the table says what it last said.
- Seen: the preview has 2 cells changed, 1 edit overwritten and 2 printed letters losing approval. Ada's old and new words look the same. After Apply and Approve, Bo's letter is on the pile again, with "2 Lock Rwo".

**3. A file with old Mac line ends runs the lines of an address together.**

- Input: choose a CSV file with the text `Name,Address\rAda,"1 Mill Lane\rEly"\r`, and write the passage "{Name} / {Address}".
- Right: "1 Mill Lane" and "Ely" are on two lines, as the box shows them when the file is chosen.
- Seen: the file is accepted, and the letter prints "1 Mill LaneEly".

**4. A line that holds only a no-break space survives closing up, and can print a blank page.** This one is small.

- Input: the members "Ada,Hi" and "Bo," under "Name,Note", with Note ticked. The only passage is {Note}, and under it a line with just U+00A0, as text copied from an e-mail can have.
- Right: Bo waits for repair. README.md says that spaces and empty lines left at an end go too, and that a letter with no passage left waits.
- Seen: Bo's letter is complete, and once its sample is approved it prints as a blank page.

### For the owner to decide

README.md allows each of these, but each could hurt. I saw them all.

1. **Should a joiner's optional line go when the table lacks its column?** Tick Flat, and update from a table that calls it "Flat no". Ed joins with "Flat 7", and is addressed "Ed / 4 Quay / Hull" without being asked for as a new wording. The preview lists the new and the missing column, but not what follows. Unticked, he'd wait for repair.
2. **Should a passage that's wholly closed up get a sample?** With "Dear {Name}, please pay:" and a passage of just an optional {Fee}, approving Ada's letter also approves Bo's, which ends at the colon.
3. **Should ditto marks be refused in a table with commas, as they are with tabs?** The rows `Ada,Ely`, `Bo,"`, `Cy,"` and `Di,York` are read as 3 members. Cy gets no letter, and Bo's Town prints as "Cy,". It's valid CSV, and only the count gives it away.
4. **Should someone who is brought back keep their record of printing?** Print and mark Bo's letter, remove him, and bring him back in an update. The same letter prints again, and the preview doesn't say that he's had it.
5. **Should "is not 0" hold back a cell that's no number?** "£ -", which is a spreadsheet's zero in accounting format, "CHF 0.00" and an empty cell all get the passage about arrears, unseen. The notice of odd values doesn't look at that rule.

These limits are as README.md gives them: a slip that four members share gets no notice; a member whose number changes is printed again; someone who was removed joins again if a chosen cell has changed; and "#YOK", the Turkish #N/A, prints as words.

A mailing of over about 5 MB (5,000 members with 41 full columns) can't be saved. The page says so, and a reload brings back the one before it. With 5,000 members and ten optional lines in one passage, there are over 1,000 samples, and each Approve takes about 4 seconds.

## 2027-01-08, a second review, of commit 4ba8805

The code is as it was for the review above, so its four bugs stand. I drove the built page in Chromium with mouse and key events, and looked where that review didn't. I found three more bugs, none of them grave, and none of the spec's three rules broke.

These all held:

- Double clicks on Mark as printed, Look at the changes, Delete and a row's Edit and Repair, in four sizes of window, and Ctrl+Z inside a dialog.
- Removing rules from a condition, its suggested values, "contains" with accents, and typing through an input method.
- 30 odd tables, 50 odd cells as numbers, and 1,000 rows of quotes, separators and formula signs that were downloaded and pasted back.
- Saves made by the page of commit c66b4ba, which kept their marks and their words.
- The warning of long letters against the PDF's page count, at four screen scales, and the print styles while storage is full.
- 6,400 random clicks and keys, without a panic, and 5,000 members with 40 conditions. There an Approve takes about a second, but a title of 20 letters takes 13 seconds to type.

### Bugs, worst first

**1. Repair can't give an empty cell an address of two lines.**

- Input: paste this table, and write the passage "{Name} / {Address}" (on two lines). In Repair, type Bo's address as "2 Lock Row", Enter, "Bath". For Cy, paste "3 Weir View" and "Wells" as two lines, and save. Approve.

      Name,Address
      Ada,"1 Mill Lane
      Ely"
      Bo,
      Cy,

- Right: both addresses have two lines, as Ada's does. A missing address is just what Repair is for, and a cell may have several lines.
- Seen: Enter, with or without Shift, saves and closes the dialog. Bo leaves the repair list with half an address, and the pile has "Bo / 2 Lock Row". Cy's line end becomes a space, and the pile has "Cy / 3 Weir View Wells". The dialog has no way to enter the second line.

**2. Words for everyone lose a space when you look at another tab.**

- Input: write the passage "Pay {Payee}", and in Blanks give Payee the same words for everyone. Type "Ely Rowing ", with the space. Switch to another of the browser's tabs, as you would to look something up. Come back, and type "Club".
- Right: "Ely Rowing Club", which is what was typed.
- Seen: "Ely RowingClub" is saved for every letter. It shows in the field, so it can be caught.

**3. An amount with a no-break space beside its money sign isn't a number, except to "is".**

- Input: one member's Gift is "100 €" with an ordinary space, and another's has U+00A0 there, as French and German money formats often do. After a greeting, a passage is for "Gift is at least 100", or has a plural of Gift.
- Right: they're treated alike. The cells look the same, none of README.md's rules for numbers excludes either, and "is" already reads both as the number.
- Seen: the first gets the passage. The second waits for repair, because "Gift isn't a number", with nothing to be seen wrong in the cell. "£ 12" with U+00A0 does the same. No wrong letter prints, but a column in that format would send the whole list to Repair.

Whoever mends bug 3 of the first review should also try a vertical tab (U+000B), which some databases export for a line break in a cell. It doesn't break the line either.

### For the owner to decide

README.md allows each of these, or is silent. I saw them all.

1. **Should "Mark as printed" outlast a look at another step?** Print Ada's and Bo's letters, follow the link "1 letter to repair" just below, mend Cy's row and approve it. The offer has gone, and the pile holds all three, with no way to mark only the two that were sent. The browser's own Print command never brings up the offer at all. Either way, members can get the letter twice.
2. **Should a repeated row, or a second row of headings, be pointed out?** Two sheets pasted one under the other give the rows `Ada,Ely`, `Bo,Bath`, `Name,Town` and `Ada,Ely`. Approving Ada's sample puts "Dear Name of Town," on the pile, which reads as an unfilled blank, and Ada's letter twice. An update refuses rows that are alike, but a new table says nothing.
3. **Should amounts in different currencies be compared?** "¥100" meets "Gift is at least £100", and "€50" and "$50" both meet "is £50", unseen.
4. **Should an error in small letters hold a letter back?** Access writes "#Name?" and "#Error". They count as words, so "Dear Cy of #Name?," is approved unseen.
5. **Should a table of one column be allowed commas?** The pasted lines `Name`, `Ada Lee` and `Bo Fox, Jr` are refused for having too many cells, though a spreadsheet copies one column just so.
6. **Should a name that's typed in full come first among the suggested blanks?** With the columns "First name" and "Name", typing `{Name` and Enter writes `{First name}`.
