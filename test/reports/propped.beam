support fixed
span 8 EI 20000
  dead uniform 10
support roller
combination C dead 1
