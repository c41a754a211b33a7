wire,from,to,gauge,group
horn,A1,B1,22AWG,
can-high,A1,B1,22AWG,can
can-low,A1,B1,22AWG,can
