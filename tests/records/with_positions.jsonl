{"position":0,"action":{"started":{"lots":[{"name":"mug","quantity":4}],"days":[{"date":"2027-03-01","periods":[{"opens":"2027-03-01T09:00:00.000Z","closes":"2027-03-01T17:00:00.000Z","traffic":1}]}],"max_wins_per_person":2,"stale_after":86400,"last_call":3600,"time_to_collect":1800}},"changes":[{"drawn":{"prize":{"number":0,"name":"mug"},"moment":"2027-03-01T13:40:18.796940Z"}},{"drawn":{"prize":{"number":1,"name":"mug"},"moment":"2027-03-01T14:28:30.218826Z"}},{"drawn":{"prize":{"number":2,"name":"mug"},"moment":"2027-03-01T14:41:21.548124Z"}},{"drawn":{"prize":{"number":3,"name":"mug"},"moment":"2027-03-01T10:54:47.571259Z"}}]}
{"position":1,"action":{"entered":[{"id":"a1","person":"ann","at":"2027-03-01T16:00:00.000Z"},{"won":{"number":3,"name":"mug"}}]},"changes":[]}
{"position":2,"action":{"entered":[{"id":"b1","person":"bob","at":"2027-03-01T16:00:00.000Z"},{"won":{"number":0,"name":"mug"}}]},"changes":[]}
{"position":3,"action":{"entered":[{"id":"c1","person":"cy","at":"2027-03-01T16:00:00.000Z"},{"won":{"number":1,"name":"mug"}}]},"changes":[]}
{"position":4,"action":{"entered":[{"id":"d1","person":"di","at":"2027-03-01T16:00:00.000Z"},{"won":{"number":2,"name":"mug"}}]},"changes":[]}
{"position":5,"action":{"collected":["a1","2027-03-01T16:01:00.000Z",{"number":3,"name":"mug"}]},"changes":[]}
{"position":6,"action":{"forfeited":["b1","2027-03-01T16:02:00.000Z"]},"changes":[{"redrawn_forfeited":{"prize":{"number":0,"name":"mug"},"moment":"2027-03-01T16:02:00.000Z"}}]}
{"position":7,"action":{"disqualified":["cy","2027-03-01T16:03:00.000Z",[{"entry_id":"c1","prize":{"number":1,"name":"mug"}}]]},"changes":[{"redrawn_forfeited":{"prize":{"number":1,"name":"mug"},"moment":"2027-03-01T16:03:00.000Z"}}]}
{"position":8,"action":{"advanced":"2027-03-01T16:30:00.000Z"},"changes":[{"missed_deadline":{"entry_id":"d1","prize":{"number":2,"name":"mug"},"deadline":"2027-03-01T16:30:00.000Z","new_moment":"2027-03-01T16:30:00.000Z"}}]}
{"position":9,"action":{"entered":[{"id":"e1","person":"ed","at":"2027-03-01T16:40:00.000Z"},{"won":{"number":0,"name":"mug"}}]},"changes":[]}
{"position":10,"action":{"entered":[{"id":"e2","person":"ed","at":"2027-03-01T16:40:00.000Z"},{"won":{"number":1,"name":"mug"}}]},"changes":[]}
{"position":11,"action":{"entered":[{"id":"f1","person":"flo","at":"2027-03-01T16:40:00.000Z"},{"won":{"number":2,"name":"mug"}}]},"changes":[]}
{"position":12,"action":{"entered":[{"id":"g1","person":"gus","at":"2027-03-01T16:45:00.000Z"},"nothing_due"]},"changes":[]}
{"position":13,"action":{"drew_second_chance":["2027-03-01T17:10:00.000Z",[{"entry_id":"g1","person":"gus","prize":{"number":0,"name":"mug"},"at":"2027-03-01T17:10:00.000Z"}]]},"changes":[{"missed_deadline":{"entry_id":"e1","prize":{"number":0,"name":"mug"},"deadline":"2027-03-01T17:10:00.000Z"}},{"missed_deadline":{"entry_id":"e2","prize":{"number":1,"name":"mug"},"deadline":"2027-03-01T17:10:00.000Z"}},{"missed_deadline":{"entry_id":"f1","prize":{"number":2,"name":"mug"},"deadline":"2027-03-01T17:10:00.000Z"}}]}
