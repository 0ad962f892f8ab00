{"type":"arrive","at":"2027-01-07T08:00:00Z","driver":"ann","vehicle":"accessible"}
{"type":"arrive","at":"2027-01-07T08:01:00Z","driver":"bob","vehicle":"standard"}
{"type":"arrive","at":"2027-01-07T08:02:00Z","driver":"cy","vehicle":"standard"}
{"type":"request","at":"2027-01-07T09:00:00Z","request":"r1","needs":"standard"}
{"type":"dispatch","at":"2027-01-07T09:00:00Z"}
{"type":"accept","driver":"bob","request":"r1"}
{"type":"finish","at":"2027-01-07T09:10:00Z","driver":"bob","request":"r1","trip_seconds":300}
{"type":"arrive","at":"2027-01-07T09:15:00Z","driver":"bob","vehicle":"standard"}
{"type":"request","at":"2027-01-07T09:20:00Z","request":"r2","needs":"standard"}
{"type":"request","at":"2027-01-07T09:20:00Z","request":"r3","needs":"accessible"}
{"type":"dispatch","at":"2027-01-07T09:20:00Z"}
{"type":"cancel","request":"r3"}
{"type":"line"}
