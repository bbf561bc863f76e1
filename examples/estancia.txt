# Estancia La Querencia. Names are single words, and times are in minutes.
dark 20:00

rider Ana
rider Beto

# pasture NAME water|dry MINUTES-TO-CROSS
pasture Norte   water 15
pasture Sur     water 15
pasture Tajamar water 10
pasture Cerro   dry   20
pasture Bañado  water 15
pasture Monte   water 20

# lane NAME MINUTES-TO-RIDE
lane Callejón 30
lane Costa    25

# gate NAME PLACE PLACE
gate Blanca   Norte    Callejón
gate Vieja    Sur      Callejón
gate Molino   Tajamar  Callejón
gate Cruce    Callejón Costa
gate Piedra   Cerro    Costa
gate Paso     Bañado   Costa
gate Cimbra   Monte    Bañado

# herd NAME HEAD FROM TO
herd Novillos    120 Norte  Sur
herd Vacas       200 Sur    Norte
herd Terneros     85 Bañado Monte
herd Vaquillonas  60 Cerro  Bañado
