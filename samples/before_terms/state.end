
2871485365 22385 8 2 5053
