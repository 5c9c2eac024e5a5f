# Fixed-Width Customer Export

Writes a CSV of customers as fixed-width records for a mailing house. It replaces the older C writer
in legacy/, which silently cuts off long values. Here a long value goes on in numbered continuation
records, and a customer who won't fit is held back. The file is read back through the old C reader
before it's saved, and a report shows where the two writers differ.

    stet build
    tmp/main examples/customers.csv tmp/customers.dat

That needs a C compiler, and the program needs the folder main.foreign beside it. The example writes
[this file](examples/customers.dat) and prints [this report](examples/report.txt), which begins:

    line 3, id "1002": sent
      name: "Dr Marie-Christine Dupont-Lefèvre"
        old: "Dr Marie-Christine Dupont-Lef�", cut in the middle of a character
        new: whole

| Exit code | Meaning |
|-|-|
| 0 | The file is saved, with every customer. |
| 1 | The file is saved, and some were held back, as in the example. |
| 2 | The arguments or a CSV are wrong, or another file has HELD's name. Nothing is saved. |
| 3 | A file couldn't be saved, or they were and the report couldn't be printed. |
| 4 | A check against the old module failed. Nothing is saved. |

All the customers are held in memory. A million took 6 seconds and 2.1 GB. Correcting every one of them
took 9 seconds and 2.6 GB.

## Correcting those who are held back
    customer-export CUSTOMERS OUT [--held HELD] [--fixes FIXES]

Save them with `--held`, edit that file in a spreadsheet, and give it back with `--fixes` and the same
CUSTOMERS. OUT then has the corrected customers in their places among everyone else. HELD can't
take the list's place, so CUSTOMERS is refused if it has both a `list_line` and a `list_id` column.

**Don't edit CUSTOMERS between rounds.** A row names its customer only by line and id, and ids may
repeat or be blank. If another held-back customer with that id moves onto the line, they get the
correction.

    tmp/main examples/customers.csv tmp/customers.dat --held tmp/round1.csv
    tmp/main examples/customers.csv tmp/customers.dat --fixes tmp/round1.csv --held tmp/round2.csv

**HELD** has a row, in the list's order, for each customer whom CUSTOMERS alone would hold back. It's
UTF-8 with a byte-order mark and LF line ends. Titles and cells are cleaned as values are, and never
shortened.

| Columns | Contents |
|-|-|
| `list_line`, `list_id` | The line on which the customer begins in CUSTOMERS, and their id there |
| `problem` | Why they're held back, or blank if a correction now lets them be sent |
| The eight fields | Their values with any corrections, so one round's work carries into the next |
| The list's ignored columns | As CUSTOMERS has them, but for any that's named like a column above |

**The mark** is an apostrophe that keeps a spreadsheet from running a cell or dropping its zeros, as in
`'=1+1` and `'02134`. HELD has it, inside any quotes, before each title or cell that begins with `=`,
`+`, `-` or `@`, or is two or more digits and nothing else and begins with `0`. A spreadsheet may
still convert other cells, such as `1/2` into a date, and FIXES takes that for a correction. Opening
every column as text avoids it.

A cell *looks marked* if, once cleaned, it begins with one or more apostrophes and then `=`, `+`, `-`,
`@` or a digit from 0 to 9. In FIXES, a field's cell like that loses one apostrophe. So a mark can be
left in or removed, even if you change `'01970` to `'12207` or `'01970-1234`. There are two limits:
- **Leave the mark on a value that has its own apostrophe.** HELD gives one more to a value that
  already looks marked, so `'55` is written `''55`. If you take the mark off `''02134`, `02134` is sent.
- **Delete the mark if the new value begins with anything else,** such as a letter. That apostrophe is
  text, as in `'t Hooft`, so one that's left on `'LS1 4AP` is sent.

In CUSTOMERS an apostrophe is always text.

**FIXES** is read by the same rules as CUSTOMERS, and needs `list_line`, `list_id` and all eight
fields, once each. Other columns are ignored, and rows may be missing or in any order. A row replaces
all eight fields of the customer who begins on its `list_line`, even the id, and a blank cell blanks
the field. The run then goes as though CUSTOMERS had those values. The report keeps CUSTOMERS' line
numbers, and gains `Corrected: N`, the number of customers who had a field changed, once cleaned and
without its mark.

A row refuses the run if no customer begins on its `list_line`, if its `list_id` isn't that customer's
id, with or without its mark, if CUSTOMERS alone would send them, or if an earlier row names them. The
message gives the line of FIXES on which the first bad row begins. Whether `list_id` has its mark
changes nothing else.

Neither HELD nor OUT can be CUSTOMERS, FIXES, the other one or where the report goes, though outputs
may share a terminal or /dev/null. HELD is saved first, and if it can't be, OUT is left as it was.

**An earlier HELD is kept,** since it may have your corrections. If HELD is already an ordinary file, or
a link to one, the run is refused unless that file is empty or has just the bytes that would be saved.
One that can't be read is refused too, and so is last month's HELD, even if nobody edited it. Delete it
or choose another name. The run looks just before it saves HELD, and can't see what another program
writes there during the save.

## The format
The CSV is UTF-8, and its header names the columns. Optional ones may be left out. In order of
priority, with widths in bytes, the fields are:

- **Required:** id (8), name (30), street (30), city (20), postcode (10)
- **Optional:** street2 (20), company (30), note (30)

Other columns are ignored, and the report names them. But a list with no street2 column is refused if a
title reads `street2` once case is ignored and only its ASCII letters and digits are counted, as
`Street 2` and `street_2` do. Name that column `street2`. Other titles, such as `address2`, are still
ignored, so flat numbers under one of those aren't sent.

A quoted cell may have line breaks, as in an address that's typed on two lines. But two stray quotes,
such as ditto marks, make the lines between them into one row. So a row refuses the CSV if it runs
over more than one line and its cells, ignored columns included, hold between them at least as many
commas as the header has columns less one. An honest row like that is refused too, until its line
breaks are taken out. The same goes for the header, which is also refused if it runs over more than
one line and every line of the list has the same number of commas.

A row after the header also refuses the CSV if all five required fields' names are among its cells, in
any order, as happens when two lists are joined. Case, the spaces around a name and a byte-order mark
at the start of the row are ignored. Both refusals name the line where the row begins.

The CSV needs no final line break, so one that's cut off inside its last cell can't be detected.

Each record is 179 bytes, padded with spaces, and a line feed.

| Record | Contents |
|-|-|
| Customer | `C`, and the fields in that order |
| Continuation | `X`, the id (8), its own number from 1 to 3 (1), the field's number from 2 to 8 (1), the offset in the value at which it resumes (3), and more of the value (40) |
| Trailer | `T`, and the number of records before it (9) |

A customer has up to three continuations, and each field in turn takes as many as it needs. A
company or note that doesn't get enough is shortened, and the report says so. street2 may be blank,
but it's part of the address, so it's never shortened. A customer is held back if the required fields
and street2 need more than three continuations or have a single character of over 40 bytes, if a
required field is blank, or if the id is too long. A character is what a person sees as one, such as
a letter with its accents, or a flag.

A customer *needs no continuation* if every value fits its field, once control bytes have become
spaces and the spaces around it are gone. Those customers come out byte for byte as the old writer
had them. One other kind is sent on a single record, and may differ: a customer whose only overlong
values are a company or note, and overflow at a character of over 40 bytes. Such a value stops before
that character, where the old writer would cut into it, and is reported as shortened.

## How it's checked
**Proved about OUT,** from the customers' cells to the bytes that are saved
- Cleaning a cell turns control bytes into spaces and trims it, and loses no other byte.
- A value is cut into pieces that fit their columns, with no gap or overlap, and never inside a
  Unicode code point. Each piece has as many whole characters as fit.
- A customer is held back just when a required field is blank, the id is too long, or the required
  fields and street2 can't be cut that way into three continuations. Everyone else is sent, in order,
  with every required field and street2 whole.
- Nobody gets more than three continuations. A company or note is shortened only if its next
  character is too wide for a continuation, or it and more important fields have taken all three.
- The file is exactly the records of those who are sent, as in the table above, and a trailer whose
  count is the number of records before it.
- A customer who needs no continuation, and has every required field, is one record of their values
  padded with spaces.

**Proved about corrections and marks**
- A correction is accepted only if it has the line and id of a customer whom CUSTOMERS alone would
  hold back, and it never takes an earlier one's place. It changes only that customer's eight fields,
  so everyone whom CUSTOMERS alone would send keeps their values.
- Marking a value never leaves it beginning with `=`, `+`, `-` or `@`, or as digits with a needless
  zero. It adds one apostrophe just where the rules above say, and taking the mark off gives the value
  back.
- When a row is accepted, each field's cell loses one apostrophe if it looks marked, and is otherwise
  left as it was read, whatever `list_id` and CUSTOMERS have. So a value that was marked for a
  spreadsheet's sake still loses its mark if it's added to, or changed to begin with a digit.

**Proved about a run**
- The customers picked for the report are just those who are held back or have an overlong value.
- Those picked for HELD are just those whom CUSTOMERS alone would hold back, in order, each with
  their corrections, and with a problem just if they're still held back.
- Only HELD and OUT are saved, in that order, and only once the two checks below have passed. OUT is
  made from all the customers and corrections that were read.
- HELD is saved only if the run's last look under that name found no ordinary file, an empty one, or
  just the bytes to be saved.
- A run ends without an error only once OUT is saved and its report printed. It counts as "all sent"
  just when nobody was held back.

**Where the proofs stop**
- Reading the CSVs is only tested. So it isn't proved that every row is found, or that a correction
  is made from the right cells of its row.
- Writing the report and HELD is only tested. So it isn't proved that everyone who was picked appears
  in them, or that HELD marks every title and cell that needs it.
- Stet's Unicode library decides where characters start. If it's right, it's proved that no character
  is split and that no other way of cutting takes fewer pieces. That it's right is only tested.
- The proofs say nothing about the C module, or about a run that panics or runs out of memory. They
  don't show that the checks below will pass.

**Checked on every run,** before anything is saved
- The old reader agrees with the trailer, and finds just the customers who were sent, in order, with
  the values that were meant. It's proved that any other customers or values stop the run, and so that
  the reader got each required field and street2 whole.
- Each customer who needs no continuation is byte for byte as the old writer has it. It's proved
  that any difference in the records compared stops the run. Finding each customer's records in the
  two files is only tested.

**Only tested**
- Whole files and reports are compared with a slow model's, on generated CSVs with blank fields, ids
  of all lengths, control bytes, spaces around values and characters too wide for a continuation.
  That's what shows that the printed report names everyone who was held back or shortened.
- So are runs with corrections, along with HELD and the count of those corrected. That's what shows
  that a good correction is accepted, with or without the mark on its `list_id`, and that everyone
  else's records stay the same.
- HELD, given back unedited, is accepted and gives the same OUT. That's tried on generated titles and
  cells, with the columns' names typed as values, and with values and corrections that have marks or
  apostrophes of their own. No real spreadsheet is tried.
- If every line is one customer with the right number of commas, stray quotes make nobody vanish.
  That's tried with every pair of them in small lists, and with generated runs of more.
- Two joined lists are refused at the second header, on generated pairs of lists.
- HELD is refused as CUSTOMERS, and so is a list whose street2 title is only nearly right. Both are
  tried on generated titles.
- A file under HELD's name that's empty, or has just the bytes to be saved, doesn't refuse the run.
- Accents, flags, joined emoji and Korean and Indic syllables stay in one piece.
- The C module, reading the CSVs, the reason that's given for a hold or a refusal, and the exit codes.
- An output is refused if it's an input, the other output, or the file or pipe that the report goes
  to, even through links or before it exists. While neither output exists, names that differ only in
  case, or reach one folder by two mounts, are taken for two files.
- A crash or a failing disk leaves each file as it was or whole, and never a new OUT with an old HELD.
