title,length,bpm,overlap,phrase,intro
Garoa,3:52,96,6,32,
Avenida Paulista,3:34,128,8,32,0.4
Subida da Serra,4:05,140,6,32,
Marginal à Noite,3:41,125.5,8,32,1.2
Ibirapuera,3:30,120,,16,
