unit,size,tenant,moved_in,moved_out,rent,review,new_rent,special
101,5x5,A. Baker,2022-02-01,,45,2023-03,49,
101,5x5,A. Baker,2022-02-01,,45,2024-03,52,
102,5x5,C. Dang,2022-02-14,2024-11-30,45,2023-03,45,
102,5x5,E. Farouk,2025-01-10,,52,,,
201,5x10,G. Haddad,2021-09-05,2022-12-20,72,2022-10,84,
201,5x10,I. Jensen,2023-03-01,,79,,,
202,5x10,K. Lopez,2021-08-18,,74,2022-10,74,
202,5x10,K. Lopez,2021-08-18,,74,2023-10,79,
301,10x10,M. Novak,2021-01-11,2021-05-02,110,,,
301,10x10,O. Patel,2021-06-15,,112.50,2022-07,119,
302,10x10,Q. Rossi,2021-06-01,,112.50,2022-06,112.50,no
303,10x10,Y. Silva (staff),2021-06-20,,95,2022-07,95,yes
401,10x15,S. Tanaka,2022-04-09,,150,2023-05,165,
501,10x20,U. Vargas,2023-11-01,,195,2025-01,209,
502,10x20,W. Xu,2025-06-03,,205,,,
