catalog 1000.0
encoder 1006.5 1014.0 1021.5 1029.0
wind 2.0 4.0
