# Fixed-Width Customer Export

Writes a CSV of customers as fixed-width records for a mailing house. It replaces the older C writer
in legacy/, which silently cuts off long values. Here a long value goes on in numbered continuation
records, and a customer who won't fit is held back. The file is read back through the old C reader
before it's saved, and a report shows where the two writers differ.

    stet build
    tmp/main examples/customers.csv tmp/customers.dat

That needs a C compiler, and the program needs the folder main.foreign beside it. The example writes
[this file](examples/customers.dat) and prints [this report](examples/report.txt), which begins:

    line 3, id "1002": sent
      name: "Dr Marie-Christine Dupont-Lefèvre"
        old: "Dr Marie-Christine Dupont-Lef�", cut in the middle of a character
        new: whole

| Exit code | Meaning |
|-|-|
| 0 | The file is saved, with every customer. |
| 1 | The file is saved, and some were held back, as in the example. |
| 2 | The arguments or the CSV are wrong. Nothing is saved. |
| 3 | The file couldn't be saved, or it was and the report couldn't be printed. |
| 4 | A check against the old module failed. Nothing is saved. |

All the customers are held in memory. A million took 6 seconds and 2.1 GB.

## The format
The CSV is UTF-8, and its header names the columns. Optional ones may be left out. In order of
priority, with widths in bytes, the fields are:

- **Required:** id (8), name (30), street (30), city (20), postcode (10)
- **Optional:** street2 (20), company (30), note (30)

A quoted cell may have line breaks, as in an address that's typed on two lines. But two stray quotes,
such as ditto marks, make the lines between them into one row. So a row refuses the CSV if it runs
over more than one line and its cells, ignored columns included, hold between them at least as many
commas as the header has columns less one. An honest row like that is refused too, until its line
breaks are taken out. The same goes for the header, which is also refused if it runs over more than
one line and every line of the list has the same number of commas.

A row after the header also refuses the CSV if all five required fields' names are among its cells, in
any order, as happens when two lists are joined. Case, the spaces around a name and a byte-order mark
at the start of the row are ignored. Both refusals name the line where the row begins.

The CSV needs no final line break, so one that's cut off inside its last cell can't be detected.

Each record is 179 bytes, padded with spaces, and a line feed.

| Record | Contents |
|-|-|
| Customer | `C`, and the fields in that order |
| Continuation | `X`, the id (8), its own number from 1 to 3 (1), the field's number from 2 to 8 (1), the offset in the value at which it resumes (3), and more of the value (40) |
| Trailer | `T`, and the number of records before it (9) |

A customer has up to three continuations, and each field in turn takes as many as it needs. A
company or note that doesn't get enough is shortened, and the report says so. street2 may be blank,
but it's part of the address, so it's never shortened. A customer is held back if the required fields
and street2 need more than three continuations or have a single character of over 40 bytes, if a
required field is blank, or if the id is too long. A character is what a person sees as one, such as
a letter with its accents, or a flag.

A customer *needs no continuation* if every value fits its field, once control bytes have become
spaces and the spaces around it are gone. Those customers come out byte for byte as the old writer
had them. One other kind is sent on a single record, and may differ: a customer whose only overlong
values are a company or note, and overflow at a character of over 40 bytes. Such a value stops before
that character, where the old writer would cut into it, and is reported as shortened.

## How it's checked
**Proved,** from the customers' cells to the bytes that are saved
- Cleaning a cell turns control bytes into spaces and trims it, and loses no other byte.
- A value's pieces follow on with no gap or overlap, fit their columns, and never end among the
  bytes of a code point. Each is as full as it can be without passing the start of a character, as
  Stet's Unicode library finds it. In printable ASCII, that uses every byte.
- A customer is held back just when a required field is blank, the id is too long, or the required
  fields and street2 can't be cut that way into three continuations. Everyone else is sent, in order,
  with every required field and street2 whole.
- Nobody gets more than three continuations. A company or note is shortened only if no continuation
  would get further, or it and more important fields have taken all three.
- The file is exactly those customers' records, as in the table above, with each continuation's id,
  number, field and offset. Its trailer's count is the number of records before it.
- A customer who needs no continuation, and has every required field, is one record of their values
  padded with spaces.
- The report is made from a list of just those customers who were held back or have an overlong
  value.
- The only file that's saved is the export of all the customers that were parsed from CUSTOMERS. It
  goes to OUT, after the two checks below have run on that file and those customers.
- A run succeeds only once the file is saved and its report printed, and it counts as "all sent"
  just when nobody was held back.

**Where the proofs stop**
- They start after the CSV is parsed, and say nothing about the C module or the report's words.
- The Unicode library decides where characters start. If it's right, it's proved that no character
  is split and that no other way of cutting takes fewer pieces. That it's right is only tested.
- They're about runs that don't panic or run out of memory, and don't show that the checks below
  pass.

**Checked on every run,** before anything is saved
- The old reader finds just the customers who were sent, in order, with the values that were meant,
  and agrees with the trailer. It's proved that this check passes nothing else, and so that the
  reader got each required field and street2 whole.
- Each customer who needs no continuation is byte for byte as the old writer has it. It's proved
  that any difference in the records compared stops the run. Finding each customer's records in the
  two files is only tested.

**Only tested**
- Whole files and reports are compared with a slow model's, on generated CSVs with blank fields, ids
  of all lengths, control bytes, spaces around values and characters too wide for a continuation.
  That's what shows that the printed report names everyone who was held back or shortened.
- If every line is one customer with the right number of commas, stray quotes make nobody vanish.
  That's tried with every pair of them in small lists, and with generated runs of more.
- Two joined lists are refused at the second header, on generated pairs of lists.
- Accents, flags, joined emoji and Korean and Indic syllables stay in one piece.
- The C module, reading the CSV, the reason that's given for a hold, and the exit codes.
- OUT is refused if it's the file or pipe that the report goes to, so neither spoils the other.
- A crash or a failing disk leaves the earlier file or the whole new one.
