{"action":{"started":{"lots":[{"name":"mug","quantity":4}],"days":[{"date":"2027-03-01","periods":[{"opens":"2027-03-01T09:00:00.000Z","closes":"2027-03-01T17:00:00.000Z","traffic":1}]}],"max_wins_per_person":2,"stale_after":86400,"last_call":3600,"time_to_collect":1800}},"changes":[{"drawn":{"prize":{"number":0,"name":"mug"},"moment":"2027-03-01T13:40:18.796940Z"}},{"drawn":{"prize":{"number":1,"name":"mug"},"moment":"2027-03-01T14:28:30.218826Z"}},{"drawn":{"prize":{"number":2,"name":"mug"},"moment":"2027-03-01T14:41:21.548124Z"}},{"drawn":{"prize":{"number":3,"name":"mug"},"moment":"2027-03-01T10:54:47.571259Z"}}]}
{"action":{"entered":[{"id":"e1","person":"ed","at":"2027-03-01T09:00:00.000Z"},"nothing_due"]},"changes":[]}
{"action":{"entered":[{"id":"f1","person":"flo","at":"2027-03-01T09:00:00.000Z"},"nothing_due"]},"changes":[]}
{"action":{"entered":[{"id":"g1","person":"gus","at":"2027-03-01T09:00:00.000Z"},"nothing_due"]},"changes":[]}
{"action":{"entered":[{"id":"h1","person":"hal","at":"2027-03-01T09:00:00.000Z"},"nothing_due"]},"changes":[]}
{"action":{"entered":[{"id":"i1","person":"ida","at":"2027-03-01T09:00:00.000Z"},"nothing_due"]},"changes":[]}
{"action":{"entered":[{"id":"j1","person":"jo","at":"2027-03-01T09:00:00.000Z"},"nothing_due"]},"changes":[]}
{"action":{"entered":[{"id":"k1","person":"kim","at":"2027-03-01T09:00:00.000Z"},"nothing_due"]},"changes":[]}
{"action":{"entered":[{"id":"l1","person":"lou","at":"2027-03-01T09:00:00.000Z"},"nothing_due"]},"changes":[]}
{"action":{"entered":[{"id":"m1","person":"max","at":"2027-03-01T09:00:00.000Z"},"nothing_due"]},"changes":[]}
{"action":{"entered":[{"id":"a1","person":"ann","at":"2027-03-01T14:00:00.000Z"},{"won":{"number":3,"name":"mug"}}]},"changes":[]}
{"action":{"disqualified":["ann","2027-03-01T14:10:00.000Z",[{"entry_id":"a1","prize":{"number":3,"name":"mug"}}]]},"changes":[{"redrawn_forfeited":{"prize":{"number":3,"name":"mug"},"moment":"2027-03-01T14:44:06.493705Z"}}]}
{"action":{"entered":[{"id":"a2","person":"ann","at":"2027-03-01T16:00:00.000Z"},"disqualified"]},"changes":[]}
{"action":{"entered":[{"id":"b1","person":"bob","at":"2027-03-01T16:00:00.000Z"},{"won":{"number":0,"name":"mug"}}]},"changes":[]}
{"action":{"collected":["b1","2027-03-01T16:00:00.000Z",{"number":0,"name":"mug"}]},"changes":[]}
{"action":{"disqualified":["ed","2027-03-01T16:10:00.000Z",[]]},"changes":[]}
{"action":{"drew_second_chance":["2027-03-01T17:00:00.000Z",[{"entry_id":"k1","person":"kim","prize":{"number":1,"name":"mug"},"at":"2027-03-01T17:00:00.000Z"},{"entry_id":"j1","person":"jo","prize":{"number":2,"name":"mug"},"at":"2027-03-01T17:00:00.000Z"},{"entry_id":"l1","person":"lou","prize":{"number":3,"name":"mug"},"at":"2027-03-01T17:00:00.000Z"}]]},"changes":[{"expired":{"number":1,"name":"mug"}},{"expired":{"number":2,"name":"mug"}},{"expired":{"number":3,"name":"mug"}}]}
{"action":{"disqualified":["kim","2027-03-01T17:10:00.000Z",[{"entry_id":"k1","prize":{"number":1,"name":"mug"}}]]},"changes":[{"expired":{"number":1,"name":"mug"}}]}
{"action":{"disqualified":["flo","2027-03-01T17:10:00.000Z",[]]},"changes":[]}
{"action":{"drew_second_chance":["2027-03-01T18:00:00.000Z",[{"entry_id":"g1","person":"gus","prize":{"number":1,"name":"mug"},"at":"2027-03-01T18:00:00.000Z"},{"entry_id":"i1","person":"ida","prize":{"number":2,"name":"mug"},"at":"2027-03-01T18:00:00.000Z"},{"entry_id":"h1","person":"hal","prize":{"number":3,"name":"mug"},"at":"2027-03-01T18:00:00.000Z"}]]},"changes":[{"missed_deadline":{"entry_id":"j1","prize":{"number":2,"name":"mug"},"deadline":"2027-03-01T17:30:00.000Z"}},{"missed_deadline":{"entry_id":"l1","prize":{"number":3,"name":"mug"},"deadline":"2027-03-01T17:30:00.000Z"}}]}
