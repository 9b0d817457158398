# rulingsum
Prints short check codes for a ruling's wording, which don't change with its layout.
