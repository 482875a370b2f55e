 ___
/_| |        [bricks: 8 t]
#####===*==================
   O               O-O
|1m|<---- 5 m ----->|<-2m>|

vehicle truck: 7 t
  limit steer: 7 t
  limit drive: 13 t
