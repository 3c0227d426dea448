
1861200730 3753 7 2 1960
