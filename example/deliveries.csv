delivery,date,species,pile,dry_t,temp_c
D-101,2027-05-03,aspen,South,1100,52
D-102,2027-05-06,spruce,North,1900,38
D-103,2027-05-12,pine,South,900,44
D-104,2027-05-14,pine,Rail,1400,33
D-105,2027-05-20,pine,North,1700,30
D-106,2027-05-27,spruce,South,450,22
D-107,2027-06-01,aspen,North,865,
D-108,2027-06-02,spruce,South,880,
D-109,2027-06-03,aspen,Rail,740,
D-110,2027-06-04,spruce,North,710,
D-111,2027-06-07,pine,South,905,
D-112,2027-06-08,pine,Rail,765,
D-113,2027-06-09,aspen,North,875,
D-114,2027-06-10,pine,South,715,
D-115,2027-06-11,spruce,Rail,735,
D-116,2027-06-14,spruce,North,825,
D-117,2027-06-15,pine,South,690,
D-118,2027-06-16,spruce,Rail,900,
D-119,2027-06-17,pine,North,770,
D-120,2027-06-18,aspen,South,895,
D-121,2027-06-21,spruce,Rail,685,
D-122,2027-06-22,spruce,North,770,
D-123,2027-06-23,spruce,South,725,
D-124,2027-06-24,aspen,Rail,810,
D-125,2027-06-25,aspen,North,895,
D-126,2027-06-28,pine,South,770,
D-127,2027-06-29,aspen,Rail,740,
D-128,2027-06-30,spruce,North,770,
D-129,2027-07-01,pine,South,760,
D-130,2027-07-02,spruce,Rail,870,
D-131,2027-07-05,pine,North,785,
D-132,2027-07-06,aspen,South,680,
D-133,2027-07-07,spruce,Rail,690,
D-134,2027-07-08,spruce,North,730,
D-135,2027-07-09,spruce,South,930,
D-136,2027-07-12,spruce,Rail,770,
D-137,2027-07-13,aspen,North,710,
D-138,2027-07-14,spruce,South,745,
D-139,2027-07-15,spruce,Rail,745,
D-140,2027-07-16,pine,North,695,
D-141,2027-07-19,pine,South,695,
D-142,2027-07-20,aspen,Rail,730,
D-143,2027-07-21,aspen,North,895,
D-144,2027-07-22,pine,South,870,
D-145,2027-07-23,pine,Rail,850,
D-146,2027-07-26,spruce,North,865,
D-147,2027-07-27,pine,South,780,
D-148,2027-07-28,pine,Rail,715,
D-149,2027-07-29,aspen,North,770,
D-150,2027-07-30,spruce,South,885,
