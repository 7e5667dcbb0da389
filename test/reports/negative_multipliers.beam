support pin
span 6 EI 42000
  dead uniform 12
  live uniform 8
support roller
combination U dead 1 live -0.5
service S dead -1 live 1
limit S 5 mm
