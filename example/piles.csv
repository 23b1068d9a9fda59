pile,dig_from,area_m2,venting_percent
North,bottom,2400,
South,top,2000,
Rail,both,1500,4
