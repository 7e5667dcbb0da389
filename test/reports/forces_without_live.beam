support pin
span 6 EI 42000
  dead uniform 12
  live uniform 8
support roller
combination U dead 1.35
service S dead 1 live 1
limit S span/250
