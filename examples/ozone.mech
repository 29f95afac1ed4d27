# A little ozone chemistry, with two slips in it. The rates are only for show.
species O, O2, O3, NO, NO2, N2, OH, HO2, H2O, CH4, CH3O2
species O(1D) = O, ISOP = C5H8, RO2 = ?

J1: O3 + hv -> 0.9 O(1D) + 0.1 O + O2 ; j = 3.0e-5
R1: O + O2 + M -> O3 + M ; k0 = 6.0e-34, n = 2.4
R2: O(1D) + N2 -> O + N2 ; A = 2.15e-11, E = -110  # N2 only assists.
R3: NO + O3 -> NO2 + O2 ; A = 3.0e-12, E = 1500
R4: CH4 + OH -> CH3O2 + H2O ; A = 2.45e-12, E = 1775  # Its O2 is missing.
R5: ISOP + OH -> 2/3 RO2 + 1/3 HO2 ; A = 2.7e-11, E = -390
R6: O3+NO->O2+NO2;A=3.0e-12,E=1500
