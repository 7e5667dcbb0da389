support roller
span 5 EI 30000
  dead uniform 15
  live uniform 6
support roller
span 6 EI 30000
  dead uniform 15
  live uniform 6
support roller
span 5.5 EI 30000
  dead uniform 15
  live uniform 6
support roller
span 6 EI 30000
  dead uniform 15
  live uniform 6
support roller
span 7 EI 30000
  dead uniform 15
  live uniform 6
support roller
span 6 EI 30000
  dead uniform 15
  live uniform 6
support roller
span 5 EI 30000
  dead uniform 15
  live uniform 6
support roller
span 6.5 EI 30000
  dead uniform 15
  live uniform 6
support roller
span 6 EI 30000
  dead uniform 15
  live uniform 6
support roller
span 5.5 EI 30000
  dead uniform 15
  live uniform 6
support roller
span 6 EI 30000
  dead uniform 15
  live uniform 6
support roller
span 5 EI 30000
  dead uniform 15
  live uniform 6
support pin
combination ULS dead 1.35 live 1.5
