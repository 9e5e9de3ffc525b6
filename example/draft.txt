DRAFT: 4 envelopes on hold, for 3 questions

ENVELOPES: 5

1. Shri Rajesh Sharma & Smt. Sunita Sharma and family
   12 MG Road, Pune
   Cards: Sangeet, Wedding
   From: bride.csv row 2
   On hold for: household-75e723ab9b

2. Dr. (Mrs.) Laxmi Iyer & Dr. Suresh Iyer
   4 Temple Road, Bengaluru
   Cards: Mehndi (only for Dr. (Mrs.) Laxmi Iyer), Wedding, Reception
   From: bride.csv row 3, groom.csv row 3
   On hold for: name-e75bfe2531

3. Mr. & Mrs. Vikram Agarwal
   B-7 Civil Lines, Jaipur
   Cards: Wedding, Reception (only for Mr. Vikram Agarwal)
   From: bride.csv row 4, groom.csv row 4
   On hold for: name-66283ff963

4. Thakur Devendra Singh sah parivar
   Haveli 3, Lake Road, Udaipur
   Cards: Mehndi, Sangeet, Wedding, Reception
   From: bride.csv row 5

5. Mr. Rohan Sharma
   12 M.G. Rd, Pune
   Cards: Wedding, Reception
   From: groom.csv row 2
   On hold for: household-75e723ab9b

CEREMONY      INSERT CARDS  HEADCOUNT
Mehndi                   2     3 to 6
Sangeet                  2    5 to 11
Wedding                  5    9 to 16
Reception                4     6 to 9
Any ceremony                  9 to 16

A family of unknown size is counted as 1 to 4 more.

TO SETTLE BEFORE PRINTING: 3

household-75e723ab9b
   Is "Mr. Rohan Sharma" (groom.csv row 2; 12 M.G. Rd, Pune) part of the family in "Shri Rajesh Sharma & Smt. Sunita Sharma and family" (bride.csv row 2; 12 MG Road, Pune)?
   - together: one household, with one envelope
   - own: one family, counted once and invited together, but separate envelopes
   - apart: separate households, with separate envelopes

name-e75bfe2531
   How should this guest's name be printed?
   - 1: "Dr. (Mrs.) Laxmi Iyer" (groom.csv row 3)
   - 2: "Smt. Lakshmi Iyer" (bride.csv row 3)

name-66283ff963
   How should this guest's name be printed?
   - 1: "Mr. Vikram Agarwal" (bride.csv row 4)
   - 2: "Vikram Aggarwal" (groom.csv row 4)

TO NARROW THE HEADCOUNT, AT ANY TIME: 2

size-cd3d932f74
   How many who aren't named in either list come with "Shri Rajesh Sharma & Smt. Sunita Sharma and family" (bride.csv row 2; 12 MG Road, Pune)?

size-4a43838df2
   How many who aren't named in either list come with "Thakur Devendra Singh sah parivar" (bride.csv row 5; Haveli 3, Lake Road, Udaipur)?
