wire,from,to,gauge,group
can-high,A1,B1,22AWG,can
can-low,A1,B1,22AWG,can
power,A1,B1,16AWG,
