support free
span 0.5 EI 8000
  live point 10 at 0
support free
span 1.5 EI 12000
  dead uniform 4
support pin
span 2 EI 12000
  dead uniform 4
  live uniform 6
support free
span 3 EI 20000
  dead uniform 4
  live point 25 at 0.4
support free
span 2 EI 12000
  dead uniform 4
support roller
combination ULS dead 1.35 live 1.5
service SLS dead 1 live 1
limit SLS span/250
limit SLS 25 mm
