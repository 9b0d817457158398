COURT OF APPEAL OF WESTMARCH

Peña v. Hollow Mill Co., No. 2026-0417

1. The appellant, Inés Peña, rented a workshop from the respondent under a
lease dated 3 March 2019. The roof failed in the winter of 2023–24, and
water ruined two looms and most of her stock. She withheld the rent for
seven months, and the respondent changed the locks.

2. The trial judge found that the lease put the duty of repair on the
tenant. He dismissed her claim, and allowed the counterclaim for arrears.
She now appeals on the ground that the clause was never brought to her
attention.

3. Section 12(b) of the Tenancies Act requires a landlord to keep the
structure sound. The parties may agree otherwise, but only in writing and in
plain terms. A well-known line of authority treats a roof as part of the
structure.

                                   - 1 -

4. The clause on which the respondent relies appears in a schedule headed
"Cleaning". Nobody reading that heading would expect to find a transfer of
structural obligations beneath it. We hold that it is not in plain terms.

5. The respondent also argues that the appellant waited too long to
complain. The correspondence shows otherwise. She wrote within a week of the
first leak, and received no answer of any kind.

6. Changing the locks without an order was unlawful whatever the state of
the account. Self-help of that kind has been forbidden for more than a
century. Counsel rightly did not seek to defend it.

7. The appeal is allowed. The respondent shall pay the appellant $18,250.00,
with interest at 4.5% from the date of the lockout. The counterclaim is
dismissed with costs here and below.

                                   - 2 -
