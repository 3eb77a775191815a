name,strike,dip
R001,109,78
R002,025,86
R003,114,22
R004,107,82
R005,006,80
R006,062,63
R007,009,84
R008,048,51
R009,047,54
R010,021,82
R011,187,81
R012,051,51
R013,223,61
R014,016,85
R015,045,49
R016,240,64
R017,237,53
R018,014,79
R019,021,80
R020,068,48
R021,019,78
R022,117,68
R023,048,54
R024,012,86
R025,009,85
R026,187,90
R027,119,77
R028,115,77
R029,194,87
R030,036,61
R031,218,42
R032,035,59
R033,202,87
R034,025,79
R035,338,56
R036,191,85
R037,047,53
R038,194,77
R039,227,47
R040,014,81
R041,233,61
R042,227,51
R043,010,82
R044,227,68
R045,059,48
R046,200,90
R047,017,70
R048,061,52
R049,194,78
R050,030,81
R051,228,54
R052,196,88
R053,032,47
R054,011,61
R055,043,57
R056,107,69
R057,020,74
R058,012,84
R059,244,58
R060,295,86
R061,234,59
R062,010,85
R063,231,64
R064,233,64
R065,174,83
R066,188,86
R067,118,71
R068,019,74
R069,243,51
R070,029,88
R071,235,54
R072,056,55
R073,066,50
R074,240,56
R075,322,14
R076,003,84
R077,223,58
R078,063,46
R079,057,58
R080,237,64
R081,014,83
R082,038,60
R083,010,78
R084,023,74
R085,004,87
R086,189,86
R087,231,59
R088,104,67
R089,222,55
R090,046,52
R091,233,57
R092,003,82
R093,022,85
R094,019,85
R095,113,71
R096,010,83
R097,058,59
R098,016,85
R099,114,76
R100,044,62
R101,005,85
R102,050,59
R103,196,89
R104,058,55
R105,224,69
R106,099,18
R107,045,61
R108,063,53
R109,028,87
R110,001,81
R111,053,55
R112,006,89
R113,059,51
R114,028,85
R115,115,70
R116,009,73
R117,022,83
R118,031,79
R119,049,53
R120,110,64
R121,178,48
R122,005,86
R123,043,44
R124,217,61
R125,054,53
R126,017,88
R127,240,53
R128,202,85
R129,022,80
R130,234,64
R131,052,46
R132,127,70
R133,015,76
R134,017,80
R135,357,77
R136,354,36
R137,016,88
R138,230,58
R139,060,42
R140,119,59
R141,051,51
R142,194,80
R143,232,33
R144,026,84
R145,026,77
R146,054,41
R147,048,56
R148,050,70
R149,113,70
R150,192,85
R151,079,22
R152,232,51
R153,017,83
R154,042,53
R155,016,84
R156,110,67
