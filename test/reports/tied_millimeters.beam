support pin
span 3.001 EI 5000
  dead uniform 40
support roller
combination C dead 1
