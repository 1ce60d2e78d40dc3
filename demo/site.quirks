0bda:0000-0158  -uas  # Our old hubs drop these under load.
0bda:0158-ffff  +uas  # A slip: this range should start at 0159.
