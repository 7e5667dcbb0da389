support fixed
span 1000000 EI 1e24
  dead uniform 10
support roller
combination C dead 1
