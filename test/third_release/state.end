
3626666483 6335 9 2 4532
