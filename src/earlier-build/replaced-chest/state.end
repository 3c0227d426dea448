
2260630609 4707 9 2 2184
