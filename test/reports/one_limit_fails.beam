support pin
span 6 EI 42000
  dead uniform 12
  live uniform 8
support roller
combination ULS dead 1.35 live 1.5
service SLS dead 1 live 1
service Q live 1
limit SLS span/250
limit Q 3 mm
