
2990674731 7472 20 2 3599
