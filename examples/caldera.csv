name,dip_direction,dip
C001,112,34
C002,125,32
C003,343,80
C004,181,78
C005,029,89
C006,112,83
C007,113,88
C008,045,86
C009,302,90
C010,279,81
C011,229,78
C012,253,76
C013,226,76
C014,333,85
C015,115,31
C016,173,82
C017,160,74
C018,346,77
C019,357,90
C020,236,82
C021,185,83
C022,132,84
C023,187,75
C024,013,76
C025,119,24
C026,233,80
C027,013,73
C028,129,27
C029,273,79
C030,162,79
C031,115,22
C032,349,85
C033,224,88
C034,004,80
C035,213,43
C036,125,25
C037,297,54
C038,248,86
C039,133,26
C040,134,28
C041,312,90
C042,188,84
C043,165,86
C044,144,76
C045,227,85
C046,334,78
C047,097,80
C048,247,87
C049,153,72
C050,109,26
C051,279,74
C052,119,21
C053,281,79
C054,094,85
C055,070,81
C056,171,74
C057,038,81
C058,288,90
C059,323,83
C060,297,75
C061,277,80
C062,334,83
C063,106,33
C064,127,88
C065,105,25
C066,042,85
C067,065,79
C068,123,31
C069,276,76
C070,246,75
C071,109,74
C072,118,16
C073,148,89
C074,078,82
C075,321,73
C076,204,88
C077,133,23
C078,355,81
C079,125,79
C080,327,90
C081,118,28
C082,336,82
C083,259,83
C084,140,75
C085,253,82
C086,052,79
C087,341,85
C088,077,83
C089,127,74
C090,099,90
C091,144,72
C092,122,17
C093,291,80
C094,049,85
C095,156,86
C096,140,80
C097,346,84
C098,112,16
C099,081,90
C100,117,26
C101,040,89
C102,257,81
C103,065,82
C104,097,31
C105,037,74
C106,063,83
C107,132,85
C108,149,22
C109,090,77
C110,349,73
C111,186,88
C112,299,84
C113,298,54
C114,038,75
C115,151,72
C116,139,18
C117,032,90
C118,122,78
C119,012,83
C120,141,30
