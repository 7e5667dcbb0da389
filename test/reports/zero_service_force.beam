support pin
span 4 EI 42000
  dead uniform 10
support roller
span 2 EI 42000
  live point 36 at 2
support free
combination U dead 1.5 live 1.5
service S dead 0.9 live 1
service Q live 1
limit S span/180
