
283217213 8080 14 2 4227
