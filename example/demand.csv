date,dry_t
2027-06-01,600
2027-06-02,600
2027-06-03,600
2027-06-04,600
2027-06-05,600
2027-06-06,600
2027-06-07,600
2027-06-08,600
2027-06-09,600
2027-06-10,600
2027-06-11,600
2027-06-12,600
2027-06-13,600
2027-06-14,600
2027-06-15,600
2027-06-16,600
2027-06-17,600
2027-06-18,600
2027-06-19,600
2027-06-20,600
2027-06-21,600
2027-06-22,600
2027-06-23,600
2027-06-24,600
2027-06-25,600
2027-06-26,600
2027-06-27,600
2027-06-28,600
2027-06-29,600
2027-06-30,600
2027-07-01,600
2027-07-02,600
2027-07-03,600
2027-07-04,600
2027-07-05,0
2027-07-06,0
2027-07-07,0
2027-07-08,0
2027-07-09,0
2027-07-10,600
2027-07-11,600
2027-07-12,600
2027-07-13,600
2027-07-14,600
2027-07-15,600
2027-07-16,600
2027-07-17,600
2027-07-18,600
2027-07-19,600
2027-07-20,600
2027-07-21,600
2027-07-22,600
2027-07-23,600
2027-07-24,600
2027-07-25,600
2027-07-26,600
2027-07-27,600
2027-07-28,600
2027-07-29,600
2027-07-30,600
2027-07-31,600
