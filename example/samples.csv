sample,mother,father,tray,well
Amber,,,T1,A1
Blaze,,,T1,A2
Coral,,,T1,A3
Dusk,,,T1,A4
AB-1,Amber,Blaze,T1,B1
AB-2,Amber,Blaze,T1,B2
AB-3,Amber,Blaze,T1,B3
AB-4,Amber,Blaze,T1,B4
AB-5,Amber,Blaze,T1,B5
CD-1,Coral,Dusk,T1,B6
AB-6,Amber,Blaze,T2,A1
AB-7,Amber,Blaze,T2,A2
CD-2,Coral,Dusk,T2,H11
CD-3,Coral,Dusk,T2,H12
