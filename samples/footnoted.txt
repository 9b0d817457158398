The appellant rented a workshop under a lease.[1] The roof
failed in the winter, and the respon-
________
[1] The lease is dated 3 March 2019. It fixes the rent at
$950 a month, payable in ad-
- 1 -
dent changed the locks.[2] The appeal is allowed with costs.
________
vance on the first day.
[2] No order of the court was ever sought.
- 2 -
