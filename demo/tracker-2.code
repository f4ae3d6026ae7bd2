; Corrects the sky's rate, pulls harder toward the target, and leans into the wind.
float target, rate, step, pull, position, gust, drive
int passes

  target = read catalog       ; in arcseconds
  rate = 15.041               ; arcseconds a second
  step = mul rate, 0.5        ; a pass takes half a second
  passes = 0
track:
  checkpoint top
  target = add target, step
  position = read encoder
  pull = sub target, position
  pull = mul pull, 0.75
  checkpoint measured
  gust = read wind
  drive = mul gust, 0.25
  drive = add drive, pull
  drive = add drive, rate
  checkpoint computed
  write motor, drive
  passes = add passes, 1
  write passes, passes
  jump track
