{"type":"offer","request":"r1","driver":"bob"}
{"type":"skipped","driver":"ann","request":"r1","went_first":"bob","reason":"reserved","message":"Your vehicle is being saved for a rider who needs a large or accessible one."}
{"type":"dispatched","unserved":[]}
{"type":"pass","driver":"bob","pass":1,"expires":"2027-01-07T10:10:00Z"}
{"type":"offer","request":"r3","driver":"ann"}
{"type":"offer","request":"r2","driver":"bob","pass":1}
{"type":"skipped","driver":"cy","request":"r2","went_first":"bob","reason":"return_pass","message":"A driver who came back from a short trip used a return pass."}
{"type":"dispatched","unserved":[]}
{"type":"restored","driver":"ann"}
{"type":"line","drivers":["ann","cy"]}
