
516839757 12364 30 2 4227

