
2558599127 7620 20 2 3662
