support pin
span 6 EI 42000
  live uniform 10
  live uniform -10
support roller
combination U live 1
