1 Terneros Monte 85
2 Novillos Tajamar 118
3 Vaquillonas Bañado 60
4 Vacas Norte 200
5 Novillos Sur 118
