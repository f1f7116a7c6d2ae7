# Notes

## Open questions about the spec
- **What does the students' file look like?** SPEC.md calls it invented and gives no layout, so this
  program defines one. It holds fixed-point numbers, so that "within tolerance" is exact.

## Rules that must always hold
1. At every original grid point, the new table is within its tolerance of the original value.
2. Every table keeps both ends of each of its axes, and every value marked as essential.
3. The size in the report is the size of the written file, to the byte.
4. Thinning only removes grid lines. It loses no table, and changes no value that it keeps.
5. The new file is never larger than the original, and a table gets its own axis only to save space.
6. The errors that the report calls the worst are the worst, and are where it says.
7. The original is never overwritten, and a run that fails leaves no half-written file.
