support pin
span 2.0005 EI 9000
support free
span 4 EI 9000
  dead point 30 at 0.5
  dead point 30 at 1.499
  live uniform -12 from 2 to 4
support roller
combination down dead 1
combination up dead 0.2 live 1.5
