name,strike,dip,dip_dir
W01,010,78,E
W02,013,77,E
W03,010,76,W
W04,013,76,E
W05,014,80,W
W06,015,78,W
W07,010,79,W
W08,018,74,W
W09,009,78,E
W10,009,76,W
W11,012,79,E
W12,019,76,W
W13,012,76,E
W14,016,79,E
W15,009,77,E
W16,017,79,W
W17,008,78,W
W18,015,73,E
W19,014,85,E
W20,010,79,E
W21,018,75,E
W22,011,82,W
W23,013,79,E
W24,009,77,W
W25,008,78,W
W26,010,82,E
W27,016,76,W
W28,012,77,W
W29,007,75,E
W30,011,72,E
