support pin
span 6 EI 42000
  dead uniform 12
  live uniform 5
support roller
combination U dead 1 live 1
service G dead 1
