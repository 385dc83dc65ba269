{"action":{"started":{"lots":[{"name":"mug","quantity":4}],"days":[{"date":"2027-03-01","periods":[{"opens":"2027-03-01T09:00:00.000Z","closes":"2027-03-01T17:00:00.000Z","traffic":1}]}],"max_wins_per_person":2,"stale_after":86400,"last_call":3600}},"changes":[{"drawn":{"prize":{"number":0,"name":"mug"},"moment":"2027-03-01T13:40:18.796940Z"}},{"drawn":{"prize":{"number":1,"name":"mug"},"moment":"2027-03-01T14:28:30.218826Z"}},{"drawn":{"prize":{"number":2,"name":"mug"},"moment":"2027-03-01T14:41:21.548124Z"}},{"drawn":{"prize":{"number":3,"name":"mug"},"moment":"2027-03-01T10:54:47.571259Z"}}]}
{"action":{"entered":[{"id":"a1","person":"ann","at":"2027-03-01T16:00:00.000Z"},{"won":{"number":3,"name":"mug"}}]},"changes":[]}
{"action":{"collected":["a1","2027-03-01T16:01:00.000Z",{"number":3,"name":"mug"}]},"changes":[]}
{"action":{"disqualified":["cy","2027-03-01T16:02:00.000Z",[]]},"changes":[]}
{"action":{"entered":[{"id":"b1","person":"bob","at":"2027-03-01T16:05:00.000Z"},{"won":{"number":0,"name":"mug"}}]},"changes":[]}
