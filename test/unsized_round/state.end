
2333104401 3070 11 2 1580
