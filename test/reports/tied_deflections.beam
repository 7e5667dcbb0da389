service S dead 1 live 1
service zero live 0
limit S span/300
limit zero 1e1 mm
support fixed
span 4 EI 1000
  dead uniform 5
  live uniform -10
support fixed
span 4 EI 1000
  dead uniform 5
support fixed
combination U dead 1.35
