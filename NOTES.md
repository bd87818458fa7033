# Notes

## Open questions about the spec
- **Which database?** The spec names none. The SQL is SQLite's, and the rows are also written as CSV.
- **Is the order of an object's members part of a document?** Taken as no. The spec names list order, and JSON gives members none.
- **Is a number's spelling part of its value?** Taken as no. The CSV files and the rebuilt documents keep `1.50`, and a REAL column in SQLite holds it as 1.5.
- **Should a likely rename be merged into one column?** Taken as no, since it's a guess. Both columns stay, and the report names the pair.

## Rules that must always hold
1. I can get every document back from the tables and the overflow file, with its lists in order, and with missing, null and empty kept apart.
2. A column's type never alters one of my values: "02134" stays "02134", and no number is rounded.
3. A reference is declared only when every value of the field resolves.
4. Every value that didn't fit is in the overflow file, and the report counts it.
5. The SQL loads, whatever my fields are called and whatever they hold.
6. My export is never changed, nothing of mine is overwritten, and a run that fails leaves no half-written output.
