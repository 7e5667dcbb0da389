support fixed
span 5 EI 20000
  dead uniform 4
  live point 30 at 1.7
support roller
combination ULS dead 1.35 live 1.5
service SLS dead 1 live 1
