support roller
span 4 EI 42000
  live uniform 10
support free
span 4 EI 42000
  live uniform 10
support roller
combination first live 1
combination second dead 2 live 1
