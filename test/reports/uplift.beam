support pin
span 6 EI 42000
  dead uniform 2
  live uniform 20
support roller
span 6 EI 42000
  dead uniform 2
  live uniform 20
support roller
combination ULS dead 1.35 live 1.5
combination relief dead 1 live 1.5
