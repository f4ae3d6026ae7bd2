; Follows a star. Each pass moves the target on, and drives the motor toward it.
float rate, step, target, position, error, drive
int passes

  target = read catalog       ; in arcseconds
  rate = 15.0                 ; arcseconds a second. The sky turns a little faster than this
  step = mul rate, 0.5        ; a pass takes half a second
  passes = 0
track:
  checkpoint top
  target = add target, step
  position = read encoder
  error = sub target, position
  checkpoint measured
  drive = mul error, 0.5
  drive = add drive, rate
  checkpoint computed
  write motor, drive
  passes = add passes, 1
  write passes, passes
  jump track
