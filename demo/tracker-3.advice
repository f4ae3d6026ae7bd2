; Version 1 never added up its errors, so the sum starts at the switch.
drift = 0.0
