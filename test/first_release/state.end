
3887770351 10001 22 2 4227
