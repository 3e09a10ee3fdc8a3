# The sky of Ilmere: a sun, seven planets and two moons.
# Lengths are in km, or in au where they say so. Periods are in Ilmere's days, and angles in degrees.

almanac
  home Ilmere
  epoch 401        # each phase below is for the first midnight of this year
  conjunction 1    # how close two bodies have to come, in degrees
  full 99          # how much of a moon has to be lit, in percent
  tilt 23          # how far the axis leans
  midsummer 23 Highsun

calendar
  era AF
  hours 24
  month Deepwinter 46
  month Thaw 45
  month Seedfall 46
  month Highsun 45
  month Long Gold 46
  month Harvest 45
  month Embers 46
  month Frostgate 45
  leap Highsun every 4

sun Aurel
  radius 696000

planet Cinder
  radius 2400
  distance 0.41 au
  period 95.63
  eccentricity 0.21
  inclination 6.5
  node 48
  periapsis 29
  phase 175

planet Veil
  radius 6100
  distance 0.7 au
  period 213.33
  eccentricity 0.01
  inclination 3.1
  node 77
  periapsis 55
  phase 50

planet Ilmere
  radius 6500
  distance 1 au
  period 364.25
  eccentricity 0.02
  periapsis 103

planet Marrow
  radius 3600
  distance 1.6 au
  period 737.19
  eccentricity 0.09
  inclination 1.9
  node 310
  periapsis 286
  phase 19

planet Old King
  radius 72000
  distance 4.8 au
  period 3830.6
  eccentricity 0.05
  inclination 1.3
  node 100
  periapsis 274
  phase 220

planet Lantern
  radius 55000
  distance 9.1 au
  period 9999.1
  eccentricity 0.06
  inclination 2.5
  node 114
  periapsis 339
  phase 317

planet Exile
  radius 900
  distance 12 au
  period 15141.6
  eccentricity 0.85
  inclination 11
  node 200
  periapsis 130
  phase 300

moon Sela
  orbits Ilmere
  radius 1790
  distance 388000
  period 27.83
  eccentricity 0.06
  inclination 4.8
  node 125
  periapsis 318
  phase 135

moon Korrin
  orbits Ilmere
  radius 420
  distance 215000
  period 11.479
  eccentricity 0.12
  inclination 8
  node 40
  periapsis 75
  phase 260

place Greyford
  latitude 48
  longitude 10
