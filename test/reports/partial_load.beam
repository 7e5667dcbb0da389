support pin
span 10 EI 42000
  dead uniform 100 from 4 to 5
support roller
combination C dead 1
