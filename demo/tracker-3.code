; Adds up the errors since the night began. The first version never did, so it can't switch to this.
float rate, step, target, position, error, drift, drive

  target = read catalog
  rate = 15.041
  step = mul rate, 0.5
  drift = 0.0
track:
  checkpoint top
  target = add target, step
  position = read encoder
  error = sub target, position
  checkpoint measured
  drift = add drift, error
  drive = add drift, rate
  write motor, drive
  jump track
