; Both tri-axles are over, and each trailer needs its own step.
   ___        [P][P][P] [steel: 17 t]                      [wool: 22 t   ]
  /_| |  ==============================#        ==============================
  |   |    V                           #          V
  #####*#######                        #-------#######
     O    O-O                O-O-O               O-O                O-O-O
  |1m|3.8m |<---- 7.2 m ------>|<3.2m->|<- 4.4m ->|<----- 8 m ------->|<3.2m>|
vehicle prime mover: 9000 kg
  limit steer: 6500 kg
  limit drive: 16500 kg
vehicle lead trailer: 6500 kg
  limit tri-axle: 20000 kg
vehicle dolly: 2500 kg
  limit tandem: 16500 kg
vehicle rear trailer: 6000 kg
  limit tri-axle: 20000 kg
cargo P: 1200 kg
