support free
span 3 EI 20000
  dead uniform 20
support pin
span 4 EI 20000
  dead uniform 2
  live uniform 6 from 0 to 2
  live point -3 at 3
support roller
span 5 EI 20000
  dead uniform 2
  live uniform 0
  live uniform 4
support roller
combination U dead 0 live 1.5
service G dead 1
limit G span/250
