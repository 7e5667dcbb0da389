# A floor beam that's built into a wall, runs over two columns and ends in a balcony.
support fixed
span 6 EI 42000
  dead uniform 12
  live uniform 8
support roller
span 7.5 EI 42000
  dead uniform 12
  live uniform 8
  live point 20 at 2.5
support roller
span 2 EI 30000
  dead uniform 9
  live uniform 10 from 0.5 to 2
support free

combination ULS dead 1.35 live 1.5
combination relief dead 1.0 live 1.5
service SLS dead 1 live 1
service Q live 1
limit SLS span/250
limit Q span/360
