{"title":"Test line","tolerances":{"bearing":15,"min_joint":90,"max_joint":110},"kinds":[{"name":"32 m","length":32600,"inset":550},{"name":"24 m","length":24600,"inset":550}],"piers":[{"name":"P0","chainage":99950,"back_seat":650,"ahead_seat":650,"is_abutment":true},{"name":"P1","chainage":132700,"back_seat":600,"ahead_seat":600,"is_abutment":false},{"name":"P2","chainage":165450,"back_seat":650,"ahead_seat":650,"is_abutment":true}],"spans":[{"kind":{"name":"32 m","length":32600,"inset":550},"date":"2027-03-10","intended":"G0","decision":{"erected":["G0",100045]}},{"kind":{"name":"32 m","length":32600,"inset":550},"date":"2027-03-11","intended":"G1","decision":{"pinned":["G1",-2]},"last_planned":"G1"}],"girders":{"G0":{"mark":"G0","kind":{"name":"32 m","length":32600,"inset":550},"length":32603,"ready":"2027-03-01"},"G1":{"mark":"G1","kind":{"name":"32 m","length":32600,"inset":550},"length":32595,"ready":"2027-03-01"}}}
