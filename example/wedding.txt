# The first name on a line is the one that's printed.
ceremony: Mehndi, Mehendi
ceremony: Sangeet
ceremony: Wedding, Shaadi
ceremony: Reception

spelling: Lakshmi, Laxmi
spelling: Agarwal, Aggarwal, Agrawal
spelling: Road, Rd
spelling: Bengaluru, Bangalore

man: Thakur
