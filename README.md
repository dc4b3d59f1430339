# hidden-counts

Checks a health department's draft tables for hidden small counts that totals and overlapping
tables would give away.
