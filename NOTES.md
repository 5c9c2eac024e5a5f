# Notes

## Open questions
None.

## Rules that always hold
1. A customer who needs no continuation, meaning that every value fits its field once it's cleaned,
   comes out byte for byte as the old writer had it.
2. No character is split between records, or cut in half at the end of a value.
3. No required field is shortened, and nor is street2, so everyone who is sent has their whole
   address. The customer is held back instead.
4. Nobody gets more than three continuations, and no field gets one that a more important field
   could have used.
5. The trailer's count equals the records actually written.
6. Every customer is either in the file or reported as held back, and nobody who fits is held back.
7. A file is saved only if the old reader gets back from it just what was meant to be sent.
8. If every line of the list is one customer with the right number of commas, stray quotes never
   make a customer vanish from a saved file unreported.
9. A correction changes only the customer whom it names, by both line and id. Everyone whom CUSTOMERS
   alone would send is written just as before.
10. Everyone held back is in HELD. Given back unedited as FIXES, with the same CUSTOMERS, HELD is
    accepted and gives the same OUT as the run that wrote it.
11. No output replaces an input or another output. Nor does HELD replace a file with different
    contents, such as an edited HELD, though an empty file has none to lose. Exits 2 and 4 save nothing.
12. HELD is replaced whole or not at all, and OUT only after it.
13. No title or cell in HELD begins with `=`, `+`, `-` or `@`, or is only digits with a needless zero
    in front, because such a value gets a mark. A mark, as README.md defines it, never reaches OUT or
    the report from FIXES, even if its cell was edited, and a correction means the same whether or not
    its `list_id` has one. Any other apostrophe is ordinary text, as is every one in CUSTOMERS.

## Other rules
- White space and invisible characters outside ASCII, such as a no-break or zero-width space, U+0085
  or U+2028, are text. A value that has only those isn't blank.
- The old writer skips a customer with a blank required field, so rule 1 holds for them too.
- Spaces inside a value are kept and take up room, so a continuation may have nothing else.
- A company or note is shortened at a character that's too wide for a continuation, even if that
  spends a continuation on the space before it.
- street2 is given as the reason for a hold only if no other reason applies.
- Of several bad rows, the first is named. A second header or a stray quote is given as the cause
  even if the row's length is wrong too.
- A line ends with LF or CR LF. A lone CR in a quoted cell doesn't make its row run over two lines.
- A list with only a header gives a file of no customers.
- OUT is replaced even if everyone is held back.
- A file of more than 999,999,999 records is refused, since its trailer couldn't count them.
- HELD leaves out an ignored column whose cleaned title is a field's name, such as `name` with a
  control byte after it. Rule 10 needs that, since FIXES can't have a field twice.
- Rule 10 also changes the test for a second header in FIXES. It looks at the cleaned cells, and
  doesn't count one that the named customer already has in CUSTOMERS.
- A `list_id` can't have a mark that HELD wouldn't give it, so `'7` doesn't name the id `7`.
- A `list_line` may have zeros in front, but no sign.
- A malformed row of FIXES is named by the line on which it begins, and one of CUSTOMERS by the line
  on which it goes wrong.
- A file under HELD's name is looked at last, so any other refusal or failed check is given first.
- A HELD that can't even be looked up, as in a folder that's closed to the user, exits with 3.
- If HELD is saved and OUT then can't be, the new HELD stays.
