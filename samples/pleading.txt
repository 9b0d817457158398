 1  COURT OF APPEAL OF WESTMARCH
 2
 3  Peña v. Hollow Mill Co., No. 2026-0417
 4
 5  1. The appellant, Inés Peña, rented a workshop from
 6  the respondent under a lease dated 3 March 2019. The
 7  roof failed in the winter of 2023–24, and water
 8  ruined two looms and most of her stock. She withheld
 9  the rent for seven months, and the respondent
10  changed the locks.
11
12  2. The trial judge found that the lease put the duty
13  of repair on the tenant. He dismissed her claim, and
14  allowed the counterclaim for arrears. She now
15  appeals on the ground that the clause was never
16  brought to her attention.
17
18  3. Section 12(b) of the Tenancies Act requires a
19  landlord to keep the structure sound. The parties
20  may agree otherwise, but only in writing and in
21  plain terms. A well-known line of authority treats a
22  roof as part of the structure.
23
24  4. The clause on which the respondent relies appears
25  in a schedule headed "Cleaning". Nobody reading that
26  heading would expect to find a transfer of
27  structural obligations beneath it. We hold that it
28  is not in plain terms.
                             1
 1
 2  5. The respondent also argues that the appellant
 3  waited too long to complain. The correspondence
 4  shows otherwise. She wrote within a week of the
 5  first leak, and received no answer of any kind.
 6
 7  6. Changing the locks without an order was unlawful
 8  whatever the state of the account. Self-help of that
 9  kind has been forbidden for more than a century.
10  Counsel rightly did not seek to defend it.
11
12  7. The appeal is allowed. The respondent shall pay
13  the appellant $18,250.00, with interest at 4.5% from
14  the date of the lockout. The counterclaim is
15  dismissed with costs here and below.
16
17
18
19
20
21
22
23
24
25
26
27
28
                             2
