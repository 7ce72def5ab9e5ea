
616336029 66238 87 2 5288
