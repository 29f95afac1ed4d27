# Reactions that leave out what the air is full of, with one slip. The rates are only for show.
species O2, O3, OH, HO2, H2O, CO, CO2, NO, NO2, NO3, HNO3
unwritten O2, H2O, +CO2

E1: -> 0.9 NO + 0.1 NO2 ; k = 1e6
D1: HNO3 ->             ; k = 1e-5
R4: O3 + NO -> NO2      ; k = 1.9e-14
R5: OH + CO + M -> HO2  ; k = 2.4e-13
R6: NO3 + NO -> NO2     ; k = 2.6e-11  # It makes two NO2.
