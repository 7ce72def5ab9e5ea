
4063508666 42499 38 3 14597
