The appellant rented a workshop under a
lease.[1] The roof failed in the winter, and
the respondent changed the locks.[2] The
appeal is allowed with costs.

NOTES
[1] The lease is dated 3 March 2019. It fixes
REPORTS 212
the rent at $950 a month, payable in advance
on the first day.
[2] No order of the court was ever sought.
