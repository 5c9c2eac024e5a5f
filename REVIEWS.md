# Reviews

## 2027-01-06, at 241c212
Two small bugs, both with a value that already looks marked in CUSTOMERS. None was found in the
records, the trailer, or who is held back.

### What was tried
- 1,500 generated lists (30,000 customers) against a separate model with another Unicode library:
  flags, joined emoji, Indic and Korean syllables, control bytes and marks, at each field's edge. Each
  went through HELD, back unedited, corrected, and back again. OUT, HELD, the exit code, who the report
  holds back, and its counts of those corrected and shortened all agreed.
- 5,000 small lists with stray quotes. Nobody vanished. Also joined, empty and cut-off lists.
- Pipes, a terminal, a loop of links, missing folders, a full device and a closed standard output.
- Seven million customers (49 s, 15 GB), a million rows of FIXES (8 s), and cells of up to 10 MB or
  16,384 ignored columns (under a second each).

No real spreadsheet was tried. Below, CUSTOMERS has the header `id,name,street,city,postcode`.

### Bugs
1. **Removing the mark from `list_id` can undo a correction, and send a mark.** CUSTOMERS has
   `007,Ann,1 High St,,'02134`. Correct the city to `Boston` and the postcode to `02134`. That's sent,
   and the next HELD has `2,'007,,'007,Ann,1 High St,Boston,'02134,,,`. Change just its `list_id` to
   `007`, and give it back.
   - Right: the postcode is still `02134`. README.md says that marks can be left in or removed, and
     rule 14 in NOTES.md that a mark never reaches OUT.
   - Seen: OUT has `'02134`, with exit 0 and the same report. NOTES.md's line on an older HELD
     describes this, but this HELD is a new one.
2. **Removing a mark can change the value.** CUSTOMERS has `1,Ann,1 High St,,'02134`, so HELD has
   `''02134`. Fill in the city, remove the mark to leave `'02134`, and give it back.
   - Right: `'02134`, as when the mark is left in, since README.md says that marks "can be left in or
     removed".
   - Seen: OUT has `02134`, with exit 0 and the same report. NOTES.md's first open question explains
     why these bytes are ambiguous, but only for an older HELD, and README.md makes no exception.

### For the owner to decide
Each of these was seen, and could hurt a user, but no rule forbids it. The likeliest are first.

- **An apostrophe that's left on an edited cell is sent.** Changing `'02134` to `'12345` in HELD sends
  the postcode `'12345`, with exit 0 and no warning. Adding to it does the same: `'02134-1234`. This is
  NOTES.md's second open question. Should the report at least name such a cell?
- **Repeating the first command erases the office's corrections.** Run with `--held round1.csv`, edit
  that file, and run the same command again. The edits are replaced without a word, and README.md
  doesn't warn of it. Should a HELD that differs be replaced?
- **Long numbers get no mark.** An id of `1234567890123` is always held back. If a spreadsheet saves its
  `list_id` as `1.23457E+12`, all of FIXES is refused. Should such a number be marked?
- **A second header with one other title is sent as a customer.** After `Name,ID,Street,City,Zip`,
  `Bo,2,2 St,York,Y1` goes out with the id `Bo` and the name `2`, with exit 0. Should four names do?
- **The report may be added to an input.** `customer-export list.csv out.dat >> list.csv` isn't refused,
  and leaves the report at the end of the list.

The owner has already accepted these, each of which sends a wrong or useless address without warning:
- A street2 of `1/2` that comes back as `02-Jan` is sent as a correction.
- A list that's cut off in its last cell sends `021` for `02134`. A cut-off FIXES is accepted too.
- If two customers with blank ids swap lines between rounds, one gets the other's correction.
- A name or postcode that's only a no-break space isn't blank, and is sent.
