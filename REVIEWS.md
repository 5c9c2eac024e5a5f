# Reviews

## 2027-01-06, at 241c212
Two small bugs, both with a value that already looks marked in CUSTOMERS. None was found in the
records, the trailer, or who is held back.

### What was tried
- 1,500 generated lists (30,000 customers) against a separate model with another Unicode library:
  flags, joined emoji, Indic and Korean syllables, control bytes and marks, at each field's edge. Each
  went through HELD, back unedited, corrected, and back again. OUT, HELD, the exit code, who the report
  holds back, and its counts of those corrected and shortened all agreed.
- 5,000 small lists with stray quotes. Nobody vanished. Also joined, empty and cut-off lists.
- Pipes, a terminal, a loop of links, missing folders, a full device and a closed standard output.
- Seven million customers (49 s, 15 GB), a million rows of FIXES (8 s), and cells of up to 10 MB or
  16,384 ignored columns (under a second each).

No real spreadsheet was tried. Below, CUSTOMERS has the header `id,name,street,city,postcode`.

### Bugs
1. **Removing the mark from `list_id` can undo a correction, and send a mark.** CUSTOMERS has
   `007,Ann,1 High St,,'02134`. Correct the city to `Boston` and the postcode to `02134`. That's sent,
   and the next HELD has `2,'007,,'007,Ann,1 High St,Boston,'02134,,,`. Change just its `list_id` to
   `007`, and give it back.
   - Right: the postcode is still `02134`. README.md says that marks can be left in or removed, and
     rule 14 in NOTES.md that a mark never reaches OUT.
   - Seen: OUT has `'02134`, with exit 0 and the same report. NOTES.md's line on an older HELD
     describes this, but this HELD is a new one.
2. **Removing a mark can change the value.** CUSTOMERS has `1,Ann,1 High St,,'02134`, so HELD has
   `''02134`. Fill in the city, remove the mark to leave `'02134`, and give it back.
   - Right: `'02134`, as when the mark is left in, since README.md says that marks "can be left in or
     removed".
   - Seen: OUT has `02134`, with exit 0 and the same report. NOTES.md's first open question explains
     why these bytes are ambiguous, but only for an older HELD, and README.md makes no exception.

### For the owner to decide
Each of these was seen, and could hurt a user, but no rule forbids it. The likeliest are first.

- **An apostrophe that's left on an edited cell is sent.** Changing `'02134` to `'12345` in HELD sends
  the postcode `'12345`, with exit 0 and no warning. Adding to it does the same: `'02134-1234`. This is
  NOTES.md's second open question. Should the report at least name such a cell?
- **Repeating the first command erases the office's corrections.** Run with `--held round1.csv`, edit
  that file, and run the same command again. The edits are replaced without a word, and README.md
  doesn't warn of it. Should a HELD that differs be replaced?
- **Long numbers get no mark.** An id of `1234567890123` is always held back. If a spreadsheet saves its
  `list_id` as `1.23457E+12`, all of FIXES is refused. Should such a number be marked?
- **A second header with one other title is sent as a customer.** After `Name,ID,Street,City,Zip`,
  `Bo,2,2 St,York,Y1` goes out with the id `Bo` and the name `2`, with exit 0. Should four names do?
- **The report may be added to an input.** `customer-export list.csv out.dat >> list.csv` isn't refused,
  and leaves the report at the end of the list.

The owner has already accepted these, each of which sends a wrong or useless address without warning:
- A street2 of `1/2` that comes back as `02-Jan` is sent as a correction.
- A list that's cut off in its last cell sends `021` for `02134`. A cut-off FIXES is accepted too.
- If two customers with blank ids swap lines between rounds, one gets the other's correction.
- A name or postcode that's only a no-break space isn't blank, and is sent.

## 2027-01-06, a second look, at 5c0cb09
No new bug was found. The code hasn't changed, so the two above are still open.

### What was tried
- Every line of the report, on 400 generated lists (24,000 customers), against a separate model: line
  numbers, reasons for a hold, what each writer kept, and the totals. The lists had shuffled columns,
  CR LF, blank lines, cells on two lines, Thai, Tamil, Sinhala, Tibetan, Arabic and lone joiners. The
  report and OUT agreed, and did again with HELD given back.
- 8,000 randomly damaged copies of a list and its HELD. None panicked, no refusal touched a file, and
  each run that was accepted gave the same OUT and HELD from its own HELD.
- Files as spreadsheets save them: other encodings, separators and line ends, and emptied rows.
- Options repeated, misspelled and out of order, odd file names, and each file in another's place.
- 150 runs that were sent a signal, a list replaced during a run, the C module's process killed or its
  folder missing, and limits on memory and file size. Each file was as it had been or whole, and there
  was never a new OUT with an old HELD.
- A million empty rows, 500,000 customers with three continuations each, 30,000 with 300 ignored
  columns, and 8 MB cells of flags, accents, quotes or apostrophes. The slowest took 8 s.

No real spreadsheet was tried, nor a disk that ignores case. CUSTOMERS has the header above, unless
another column is named.

### For the owner to decide
Each of these was seen, and could hurt a user, but no rule forbids it. The likeliest are first.

- **HELD is accepted as CUSTOMERS.** With a corrected HELD, `customer-export round1.csv out.dat` exits
  with 0. It replaces OUT with just the corrected customers, and sends their marks, as in the postcode
  `'02134`. Should a list with the columns `list_line` and `list_id` be refused?
- **A street2 under a title that's nearly right is left out.** Under `Street 2`, or `street2` with a
  no-break space after it, everyone goes without their flat number, with exit 0. The report does have
  an `Ignored column` line, but after all its customers. Should such a title be refused?
- **Of two `--fixes`, the first is ignored without a word.** If two people each correct half of HELD,
  `--fixes a.csv --fixes b.csv` uses just b.csv. Those in a.csv are held back again, and the next HELD
  lacks their corrections. Should a repeated option be refused?
- **An emptied row counts as a row.** In CUSTOMERS, `,,,,` is a customer who's held back, and FIXES
  can't remove them, so every round exits with 1. In FIXES, such a row refuses the whole file. Should
  both be skipped, as blank lines are?
- **The report doesn't say what a correction changed.** If FIXES is saved in an encoding that turns
  `Łukasz` into `?ukasz`, that's sent with exit 0, and the report has only `Corrected: 1`. Should it
  show each changed field? That would also show `02-Jan` and `'12345`, above.
- **A ditto mark that's properly quoted is sent.** A city of `""""`, which is how CSV writes one, goes
  out as `"`, with exit 0. Should that count as blank?
- **A second list is replaced if it's given as OUT.** `customer-export jan.csv feb.csv`, as `*.csv` might
  give, writes the records over feb.csv. Should an OUT be refused if it has something other than records?
- **A formula after a semicolon gets no mark.** The name `Ann;=1+1;` is in HELD just so, without quotes.
  A spreadsheet that splits at semicolons would have `=1+1` as a cell. Should README.md warn of that?
- **Stray quotes can still lose a customer, just outside rule 8.** With a `note` column, take
  `1,Ann,1 St,",Y1`, which lacks its last comma, and then `2,Bo,2 St,",Y2,`. Bo vanishes, and Ann gets
  Bo's postcode, with exit 0. A customer also vanishes if a lone CR parts two such lines.
- **Two runs at once can leave one's HELD with the other's OUT.** With two lists and the same outputs,
  8 of 40 pairs did, and neither run complained.
