sample,m1,m2,m3,m4,m5,m6,m7,m8,m9,m10,m11,m12,m13,m14
Amber,AA,CC,GG,TT,AA,CC,GG,TT,AA,CC,GG,TT,AA,CC
Blaze,GG,TT,AA,CC,GG,CC,GG,TT,AA,CC,GG,TT,GG,TT
Coral,AA,TT,GG,CC,AA,TT,AA,CC,GG,CC,GG,TT,AA,CC
Dusk,GG,CC,AA,CC,AA,TT,AA,CC,GG,TT,AA,CC,GG,CC
AB-1,AG,CT,GA,TC,AG,CC,GG,TT,AA,CC,GG,--,,
AB-2,AA,CC,GG,TT,AA,CC,GG,TT,AA,CC,GG,--,,
AB-3,AA,CT,GG,TC,AA,CT,GA,TC,AG,CC,GG,--,,
AB-4,AG,TC,GA,CC,AA,TT,AA,CC,GG,CT,GA,--,,
AB-5,--,--,GA,TC,AG,CC,GG,TT,AA,CC,GG,--,,
CD-1,AG,TC,GA,CC,AA,TT,AA,CC,GG,CT,GA,TC,,
AB-6,AG,TC,GA,CC,AA,TT,AA,CC,GG,CT,GA,TC,,
AB-7,AG,TC,GA,CC,AA,TT,AA,CC,GG,CT,GA,TC,,
CD-2,AG,CT,GA,TC,AG,CC,GG,TT,AA,CC,GG,TT,,
CD-3,AG,CT,GA,TC,AG,CC,GG,TT,AA,CC,GG,TT,,
