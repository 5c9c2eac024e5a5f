# Fixed-Width Customer Export

This command turns an office's list of customers, which is a CSV file, into the fixed-width records
that a mailing house reads. It replaces the older C writer in legacy/, which silently cuts off long
values. Here a long value goes on in numbered continuation records, and a customer whose address
still won't fit is held back for the office to correct. The file is read back through the old C reader
before it's saved, and a report shows where the two writers differ.

## An example
Build the program, which needs a C compiler. Then export [four customers](examples/customers.csv),
and save any who are held back:

    stet build
    tmp/main examples/customers.csv tmp/customers.dat --held tmp/held.csv

That writes [this file](examples/customers.dat) and prints [this report](examples/report.txt). It exits
with 1, because one customer's name and street are too long to send together:

    line 5, id "1004": HELD BACK: required fields need 4 continuations (name 2, street 2), and the limit is 3

That customer is now in tmp/held.csv. The office would shorten the name in a spreadsheet, and here
`sed` does it. Then run again on the same list, with the corrected file:

    sed 's/The Executors of the Estate of the late/Executors of/' tmp/held.csv > tmp/fixes.csv
    tmp/main examples/customers.csv tmp/customers.dat --fixes tmp/fixes.csv

This time it exits with 0, tmp/customers.dat has all four customers, and the report ends like this:

    Corrected: 1
    Sent: 4, of whom 1 with an optional field shortened
    Held back: 0
    Customers on whom the writers differ: 3
    Trailer's count: 11 (old writer: 4)

## The command
    customer-export CUSTOMERS OUT [--held HELD] [--fixes FIXES]

The program calls itself customer-export. It's built as tmp/main, and needs the folder main.foreign
beside it. It reads the list from CUSTOMERS, saves the records as OUT, and prints the report. With
`--held` it also saves those who are held back, and with `--fixes` it reads their corrections.

| Exit code | Meaning |
|-|-|
| 0 | The file is saved with every customer, though a company or note may have been shortened. |
| 1 | The file is saved, and some customers were held back. |
| 2 | The arguments or a CSV are wrong, or another file has HELD's name. Nothing is saved. |
| 3 | A file couldn't be saved, or the files were saved and the report couldn't be printed. |
| 4 | A check against the old module failed. Nothing is saved. |

## The list of customers
CUSTOMERS is a CSV in UTF-8, with a header that names its columns and then a row for each customer.
The columns may be in any order, and the optional ones may be left out. Case and the spaces around a
name are ignored. These are the fields, in order of priority, with their widths in bytes:

- The **required** fields are id (8), name (30), street (30), city (20) and postcode (10).
- The **optional** fields are street2 (20), company (30) and note (30).

Other columns are ignored, even if their names repeat, and the report names them. Ids may repeat too.

Each value is *cleaned*, as it was by the old writer. ASCII control bytes, such as line breaks, become
spaces, and the spaces around the value are dropped. That doesn't count as shortening, and isn't reported.

The whole list is refused for any of these faults:
- **It's malformed.** Some text isn't UTF-8, a row isn't valid CSV or has the wrong number of cells, a
  required field has no column, or a field has two.
- **street2 is misspelled.** There's no street2 column, but a title reads `street2` once case is ignored
  and only its ASCII letters and digits are counted, as `Street 2` and `street_2` do. Name that column
  `street2`. Other titles, such as `address2`, are ignored, so flat numbers under those aren't sent.
- **It seems to have stray quotes.** A quoted cell may have line breaks, as in an address that's typed on
  two lines. But two stray quotes, such as ditto marks, make the lines between them into one row. So a
  row is refused if it runs over more than one line and its cells, ignored columns included, hold
  between them at least as many commas as the header has columns less one. An honest row like that is
  refused too, until its line breaks are taken out. The same goes for the header, which is also refused
  if it runs over more than one line and every line of the list has the same number of commas.
- **It has a second header,** as happens when two lists are joined. That's a later row with all five
  required fields' names among its cells, in any order. Case, the spaces around a name and a byte-order
  mark at the start of the row are ignored.
- **It's a HELD,** meaning that it has both a `list_line` and a `list_id` column. Give that file with
  `--fixes`, along with the original list.

For stray quotes or a second header, the message names the line on which the row begins.

## Who is sent
A customer has up to three continuations of 40 bytes, and each field in turn takes as many as it needs.
A company or note that doesn't get enough is shortened, and the report says so. street2 may be blank,
but it's part of the address, so it's never shortened.

A customer is held back if a required field is blank, if the id is too long, or if the required fields
and street2 need more than three continuations or have a single character of over 40 bytes. Everyone
else is sent, in the list's order. A character is what a person sees as one, such as a letter with its
accents, or a flag. Values are cut at the last whole character that fits, and not between words.

A customer *needs no continuation* if every value fits its field once it's cleaned. Those customers come
out byte for byte as the old writer had them. One other kind is sent on a single record, and may differ:
a customer whose only overlong values are a company or note, and overflow at a character of over 40
bytes. Such a value stops before that character, where the old writer would cut into it, and is reported
as shortened.

## Correcting those who are held back
Save them with `--held`, edit that file in a spreadsheet, and give it back with `--fixes` and the same
CUSTOMERS. OUT then has the corrected customers in their places among everyone else. If some may need
another round, give `--held` as well, with a new name.

**Don't edit CUSTOMERS between rounds.** A row names its customer only by line and id, and ids may
repeat or be blank. If another held-back customer with that id moves onto the line, they get the
correction.

### HELD
HELD has a row, in the list's order, for each customer whom CUSTOMERS alone would hold back. It's UTF-8
with a byte-order mark and LF line ends. Titles and cells are cleaned as values are, and never shortened.

| Columns | Contents |
|-|-|
| `list_line`, `list_id` | The line on which the customer begins in CUSTOMERS, and their id there |
| `problem` | Why they're held back, or blank if a correction now lets them be sent |
| The eight fields | Their values with any corrections, so one round's work carries into the next |
| The list's ignored columns | As CUSTOMERS has them, but for any that's named like a column above |

### FIXES
FIXES is read by the same rules as CUSTOMERS, and needs `list_line`, `list_id` and all eight fields,
once each. Other columns are ignored, and rows may be missing or in any order. A row replaces all eight
fields of the customer who begins on its `list_line`, even the id, and a blank cell blanks the field.
The run then goes as though CUSTOMERS had those values. The report keeps CUSTOMERS' line numbers, and
gains `Corrected: N`, the number of customers who had a field changed, once cleaned and without its
mark (see below).

A row refuses the run if no customer begins on its `list_line`, if its `list_id` isn't that customer's
id, with or without its mark, if CUSTOMERS alone would send them, or if an earlier row names them. The
message gives the line of FIXES on which the first bad row begins. Whether `list_id` has its mark
changes nothing else.

### Marks
A *mark* is an apostrophe that keeps a spreadsheet from running a cell or dropping its zeros, as in
`'=1+1` and `'02134`. HELD has one, inside any quotes, before each title or cell that begins with `=`,
`+`, `-` or `@`, or is two or more digits and nothing else and begins with `0`.

A cell *looks marked* if, once cleaned, it begins with one or more apostrophes and then `=`, `+`, `-`,
`@` or a digit from 0 to 9. In FIXES, a field's cell like that loses one apostrophe. So a mark can be
left in or removed, even if you change `'01970` to `'12207` or `'01970-1234`. There are two exceptions:
- **Leave the mark on a value that has its own apostrophe.** HELD gives one more to a value that
  already looks marked, so `'55` is written `''55`. If you take the mark off `''02134`, `02134` is sent.
- **Delete the mark if the new value begins with anything else,** such as a letter. That apostrophe is
  text, as in `'t Hooft`, so one that's left on `'LS1 4AP` is sent.

In CUSTOMERS an apostrophe is always text.

## Which files are replaced
Neither HELD nor OUT can be CUSTOMERS, FIXES, the other one or where the report goes, though outputs
may share a terminal or /dev/null. HELD is saved first, and if it can't be, OUT is left as it was.

**An earlier HELD is kept,** since it may have your corrections. If HELD is already an ordinary file, or
a link to one, the run is refused unless that file is empty or has just the bytes that would be saved.
One that can't be read is refused too, and so is last month's HELD, even if nobody edited it. Delete it
or choose another name.

## Limits
- A long number gets no mark, nor does a formula after a semicolon. A spreadsheet may convert other
  cells too, such as `1/2` into a date, and FIXES takes that for a correction. Opening every column as
  text avoids the conversions.
- The report doesn't show what a correction changed.
- A second header that lacks one required name is sent as a customer, and a properly quoted ditto mark
  is sent as text.
- Stray quotes can lose a customer if a line also has the wrong number of commas, or a lone CR parts
  two lines.
- A row of empty cells is still a row. In CUSTOMERS it's held back, and in FIXES it refuses the run.
- A CSV needs no final line break, so one that's cut off inside its last cell can't be detected.
- Of a repeated option, the last is taken.
- OUT replaces an unrelated file, even another list or an edited HELD. Nothing stops the report from
  being appended to an input, or two runs from sharing their outputs. A run looks under HELD's name just
  before it saves, and can't see what another program writes there during the save.
- All the customers are held in memory. A million took about 8 seconds and 2.1 GB, and correcting every
  one of them took about 11 seconds and 2.6 GB.

## The records
Each record of OUT is 179 bytes, padded with spaces, and a line feed. The widths here are in bytes.

| Record | Contents |
|-|-|
| Customer | `C`, and the eight fields in order of priority, each at its width |
| Continuation | `X`, the id (8), its own number from 1 to 3 (1), the field's number from 2 to 8 (1), the offset in the value at which it resumes (3), and more of the value (40) |
| Trailer | `T`, and the number of records before it (9) |

## What's proved and what's only tested
Proofs cover how a customer's cells become the bytes of OUT, what a correction may change, and when a
file may be saved, as listed below. Reading the CSVs, writing the report and HELD, and the C module are
only tested. `stet prove` checks the proofs, and `stet test --scripts` runs the tests.

### Proved about OUT
- Cleaning a cell turns control bytes into spaces and trims it, and loses no other byte.
- A value is cut into pieces that fit their columns, with no gap or overlap, and never inside a
  Unicode code point. Each piece has as many whole characters as fit.
- A customer is held back just when a required field is blank, the id is too long, or the required
  fields and street2 can't be cut that way into three continuations. Everyone else is sent, in order,
  with every required field and street2 whole.
- Nobody gets more than three continuations. A company or note is shortened only if its next
  character is too wide for a continuation, or it and more important fields have taken all three.
- The file is exactly the records of those who are sent, as in the table above, and a trailer whose
  count is the number of records before it.
- A customer who needs no continuation, and has every required field, is one record of their values
  padded with spaces.

### Proved about corrections and marks
- A correction is accepted only if it has the line and id of a customer whom CUSTOMERS alone would
  hold back, and it never takes an earlier one's place. It changes only that customer's eight fields,
  so everyone whom CUSTOMERS alone would send keeps their values.
- Marking a value never leaves it beginning with `=`, `+`, `-` or `@`, or as digits with a needless
  zero. It adds one apostrophe just where the rules above say, and taking the mark off gives the value
  back.
- When a row is accepted, each field's cell loses one apostrophe if it looks marked, and is otherwise
  left as it was read, whatever `list_id` and CUSTOMERS have. So a value that was marked for a
  spreadsheet's sake still loses its mark if it's added to, or changed to begin with a digit.

### Proved about a run
- The customers picked for the report are just those who are held back or have an overlong value.
- Those picked for HELD are just those whom CUSTOMERS alone would hold back, in order, each with
  their corrections, and with a problem just if they're still held back.
- Only HELD and OUT are saved, in that order, and only once the two checks below have passed. OUT is
  made from all the customers and corrections that were read.
- HELD is saved only if the run's last look under that name found no ordinary file, an empty one, or
  just the bytes to be saved.
- A run ends without an error only once OUT is saved and its report printed. It counts as "all sent"
  just when nobody was held back.

### Where the proofs stop
- Reading the CSVs is only tested. So it isn't proved that every row is found, or that a correction
  is made from the right cells of its row.
- Writing the report and HELD is only tested. So it isn't proved that everyone who was picked appears
  in them, or that HELD marks every title and cell that needs it.
- Stet's Unicode library decides where characters start. If it's right, it's proved that no character
  is split and that no other way of cutting takes fewer pieces. That it's right is only tested.
- The proofs say nothing about the C module, or about a run that panics or runs out of memory. They
  don't show that the checks below will pass.

### Checked on every run, before anything is saved
- The old reader agrees with the trailer, and finds just the customers who were sent, in order, with
  the values that were meant. It's proved that any other customers or values stop the run, and so that
  the reader got each required field and street2 whole.
- Each customer who needs no continuation is byte for byte as the old writer has it. It's proved
  that any difference in the records compared stops the run. Finding each customer's records in the
  two files is only tested.

### Only tested
- Whole files and reports are compared with a slow model's, on generated CSVs with blank fields, ids
  of all lengths, control bytes, spaces around values and characters too wide for a continuation.
  That's what shows that the printed report names everyone who was held back or shortened.
- So are runs with corrections, along with HELD and the count of those corrected. That's what shows
  that a good correction is accepted, with or without the mark on its `list_id`, and that everyone
  else's records stay the same.
- HELD, given back unedited, is accepted and gives the same OUT. That's tried on generated titles and
  cells, with the columns' names typed as values, and with values and corrections that have marks or
  apostrophes of their own. No real spreadsheet is tried.
- If every line is one customer with the right number of commas, stray quotes make nobody vanish.
  That's tried with every pair of them in small lists, and with generated runs of more.
- Two joined lists are refused at the second header, on generated pairs of lists.
- HELD is refused as CUSTOMERS, and so is a list whose street2 title is only nearly right. Both are
  tried on generated titles.
- A file under HELD's name that's empty, or has just the bytes to be saved, doesn't refuse the run.
- Accents, flags, joined emoji and Korean and Indic syllables stay in one piece.
- Tests also cover the C module, reading the CSVs, the reason that's given for a hold or a refusal, and
  the exit codes.
- An output is refused if it's an input, the other output, or the file or pipe that the report goes
  to, even through links or before it exists. While neither output exists, names that differ only in
  case, or reach one folder by two mounts, are taken for two files.
- A crash or a failing disk leaves each file as it was or whole, and never a new OUT with an old HELD.
