; A prime mover, a semi-trailer, a dolly and a second semi-trailer.

   ___     [hay: 6 t]   [steel: 18 t]              [wool: 9 t][P][P]
  /_| |  ==============================#        ==============================
  |   |    V                           #          V
  #####*#######                        #-------#######
     O    O-O                O-O-O               O-O                O-O-O
  |1m|3.8m |<---- 7.2 m ------>|<3.2m->|<- 4.4m ->|<----- 8 m ------->|<3.2m>|

vehicle prime mover: 9000 kg
  limit steer: 6500 kg
  limit drive: 16500 kg
vehicle lead trailer: 6500 kg
  limit tri-axle: 20000 kg
vehicle dolly: 2500 kg
  limit tandem: 16500 kg
vehicle rear trailer: 6000 kg
  limit tri-axle: 20000 kg
cargo P: 1200 kg
