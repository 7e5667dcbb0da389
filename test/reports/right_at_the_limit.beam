support fixed
span 2 EI 5000
  live point 30 at 2
support free
combination ULS live 1.5
service Q live 1
limit Q span/250
limit Q 15.9999 mm
