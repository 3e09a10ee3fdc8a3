almanac
  home Ilmere
calendar
  month Light 182
  month Dark 182
sun Aurel
  radius 696000
planet Ilmere
  radius 6500
  distance 1 au
  period 364
moon Sela
  orbits Ilmere
  radius 1790
  distance 388000
  period 27.8
  inclination 5
