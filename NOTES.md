# Notes

## Open questions
- **Is the extra check of the header wanted?** Counting the commas in a row's cells isn't enough for
  rule 8. The header `id,name,street,city,postcode,"` over the line `",Ann,1 High St,Leeds,LS1,x` is
  one row of 11 columns with no comma in any cell, and Ann would vanish. So a header on several lines
  is also refused if every line of the list has the same number of commas. An honest header that's
  broken exactly in the middle, with no customers under it, is refused too.

## Rules that always hold
1. A customer who needs no continuation, meaning that every value fits its field once it's cleaned,
   comes out byte for byte as the old writer had it.
2. No character is split between records, or cut in half at the end of a value.
3. No required field is shortened, and nor is street2, so everyone who is sent has their whole
   address. The customer is held back instead.
4. Nobody gets more than three continuations, and no field gets one that a more important field
   could have used.
5. The trailer's count equals the records actually written.
6. Every customer is either in the file or reported as held back, and nobody who fits is held back.
7. A file is saved only if the old reader gets back from it just what was meant to be sent.
8. If every line of the list is one customer with the right number of commas, stray quotes never
   make a customer vanish from a saved file unreported.

## Other rules
- Both writers clean values: they turn ASCII control bytes, such as line breaks, into spaces, and
  drop the spaces around a value. That doesn't count as shortening, and isn't reported.
- Other white space and invisible characters, such as a no-break or zero-width space, U+0085 or
  U+2028, are text, as they were for the old writer. A value that has only those isn't blank.
- The old writer skips a customer with a blank required field, so rule 1 holds for them too.
- Values are cut at the last whole character that fits, and not between words.
- Spaces inside a value are kept and take up room, so a continuation may have nothing else.
- A company or note is shortened at a character that's too wide for a continuation, even if that
  spends a continuation on the space before it.
- Shortening a company or note doesn't change the exit code.
- street2 is given as the reason for a hold only if no other reason applies.
- Customers keep their order. Repeated ids are written, as they were by the old writer.
- Column names ignore case and the spaces around them. Other columns are ignored, even if their
  names repeat, and the report names them. A field with two columns refuses the CSV.
- One malformed row, or any text that isn't UTF-8, refuses the whole CSV.
- Of several bad rows, the first is named. A second header or a stray quote is given as the cause
  even if the row's length is wrong too.
- A line ends with LF or CR LF. A lone CR in a quoted cell doesn't make its row run over two lines.
- A list with only a header gives a file of no customers.
- OUT is replaced, even if everyone is held back, but never if it's the CSV itself.
- OUT is refused if it's the file or pipe that the report goes to. A terminal or /dev/null may take
  both.
- A file of more than 999,999,999 records is refused, since its trailer couldn't count them.
