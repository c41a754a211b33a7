wire,from,to,gauge,group,max_length
power,A1,B1,16AWG,,100
horn,A2,B2,22AWG,,50.8
lamp,A1,A2,22AWG,,
