support pin
span 5 EI 20000
  dead uniform 10
  live uniform 6
support roller
span 4 EI 20000
  dead uniform 10
  live uniform 6
support roller
service creep dead 3 live 1.6
combination ULS dead 1.35 live 1.5
