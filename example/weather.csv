date,air_c
2027-06-01,14
2027-06-02,14
2027-06-03,16
2027-06-04,14
2027-06-05,14
2027-06-06,16
2027-06-07,20
2027-06-08,19
2027-06-09,19
2027-06-10,16
2027-06-11,18
2027-06-12,17
2027-06-13,16
2027-06-14,16
2027-06-15,17
2027-06-16,21
2027-06-17,21
2027-06-18,21
2027-06-19,21
2027-06-20,17
2027-06-21,18
2027-06-22,20
2027-06-23,21
2027-06-24,22
2027-06-25,22
2027-06-26,17
2027-06-27,21
2027-06-28,21
2027-06-29,20
2027-06-30,18
2027-07-01,20
2027-07-02,18
2027-07-03,23
2027-07-04,23
2027-07-05,21
2027-07-06,20
2027-07-07,23
2027-07-08,21
2027-07-09,23
2027-07-10,23
2027-07-11,21
2027-07-12,20
2027-07-13,22
2027-07-14,21
2027-07-15,19
2027-07-16,20
2027-07-17,23
2027-07-18,18
2027-07-19,18
2027-07-20,22
2027-07-21,20
2027-07-22,21
2027-07-23,21
2027-07-24,20
2027-07-25,24
2027-07-26,19
2027-07-27,20
2027-07-28,19
2027-07-29,21
2027-07-30,19
2027-07-31,19
