support pin
span 6 EI 42000
  dead uniform 12
  live uniform 0
support roller
combination U dead 1.35
