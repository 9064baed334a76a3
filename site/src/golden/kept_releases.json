{"title":"New viaduct","tolerances":{"bearing":15,"min_joint":90,"max_joint":110},"kinds":[{"name":"32 m box","length":32600,"inset":550},{"name":"24 m box","length":24600,"inset":550}],"piers":[{"name":"P0","chainage":1000000,"back_seat":600,"ahead_seat":600,"is_abutment":false},{"name":"P1","chainage":1032700,"back_seat":600,"ahead_seat":600,"is_abutment":false},{"name":"P2","chainage":1065400,"back_seat":600,"ahead_seat":600,"is_abutment":false},{"name":"P3","chainage":1098100,"back_seat":600,"ahead_seat":600,"is_abutment":false},{"name":"P4","chainage":1130800,"back_seat":600,"ahead_seat":600,"is_abutment":false}],"spans":[{"kind":{"name":"32 m box","length":32600,"inset":550},"date":"2027-03-01","intended":"G1","decision":{"erected":["G1",1000050]},"last_planned":"G1","was_released":true,"stays_released":false},{"kind":{"name":"32 m box","length":32600,"inset":550},"date":"2027-03-02","intended":"G2","decision":"open","was_released":false,"stays_released":false},{"kind":{"name":"32 m box","length":32600,"inset":550},"date":"2027-03-03","intended":"G3","decision":"open","was_released":false,"stays_released":false},{"kind":{"name":"32 m box","length":32600,"inset":550},"date":"2027-03-04","intended":"G4","decision":"open","last_planned":"G4","was_released":true,"stays_released":true}],"girders":{"G1":{"mark":"G1","kind":{"name":"32 m box","length":32600,"inset":550},"length":32600,"ready":"2027-01-30"},"G4":{"mark":"G4","kind":{"name":"32 m box","length":32600,"inset":550},"length":32600,"ready":"2027-01-30"},"N1":{"mark":"N1","kind":{"name":"32 m box","length":32600,"inset":550},"length":32600,"ready":"2027-03-03"}},"is_on_plan":false,"runs":[]}