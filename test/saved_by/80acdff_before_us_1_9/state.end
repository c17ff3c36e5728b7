
2547497381 4494 8 2 3407
