support pin
span 4 EI 30000
  dead uniform 10
support roller
span 4 EI 30000
  dead uniform 10
support free
combination C dead 1
