name,address,mask,run,ladder,locked,needs
Dimmer rack,10.101.100.1,255.255.0.0,Stage,no,yes,Console;Backup console
Grid gateway,10.101.050.030,255.255.0.0,Stage,yes,yes,Console
Balcony node,10.101.60.5,255.255.0.0,Front of house,yes,yes,Console
