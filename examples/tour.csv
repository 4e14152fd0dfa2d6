name,address,mask,run,ladder,locked,needs
Console,10.101.1.10,255.255.0.0,Stage,no,no,
Backup console,10.101.1.10,255.255.0.0,Stage,no,no,Console
Truss node,10.101.50.21,255.255.255.0,Stage,yes,no,Console
Floor node,2.0.0.22,255.0.0.0,Stage,no,no,Console
