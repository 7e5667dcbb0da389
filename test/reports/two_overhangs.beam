support free
span 2 EI 8000
  live point 12 at 0
  dead point 7 at 2
support fixed
span 3 EI 9000
  dead uniform 4
  live point 5 at 3
support free
combination U dead 1 live 2
service Q live 1
limit Q span/1000
limit Q span/1000
