# Notes

## Open questions about the spec
- **What does a log look like?** The spec doesn't say. We take it to be CSV, with a row for each
  moment and a decimal number for each channel. A dropout is a cell with no number in it.
- **Is a reading its value, or its spelling too?** We keep the spelling, so `7.50` never comes back
  as `7.5`.
- **How many is "a small set" and "a few"?** We allow 16 predictors, and 6 multiplications to
  predict a reading.

## Rules that must always hold
1. I get my log back byte for byte, dropouts included.
2. With the predictors in my file, no other switches would have cost less at the coder's prices.
3. Every predictor in my file is used by some stretch.
4. Restoring a reading takes only a few multiplications, all on integers.
5. A damaged file is refused. It never crashes the command, or passes for a different log.
6. A run that fails never harms my log, or leaves half a file behind.
