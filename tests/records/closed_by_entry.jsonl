{"action":{"started":{"lots":[{"name":"mug","quantity":4}],"days":[{"date":"2027-03-01","periods":[{"opens":"2027-03-01T09:00:00.000Z","closes":"2027-03-01T17:00:00.000Z","traffic":1}]}],"max_wins_per_person":1,"stale_after":86400,"last_call":3600}},"changes":[{"drawn":{"prize":{"number":0,"name":"mug"},"moment":"2027-03-01T13:40:18.796940Z"}},{"drawn":{"prize":{"number":1,"name":"mug"},"moment":"2027-03-01T14:28:30.218826Z"}},{"drawn":{"prize":{"number":2,"name":"mug"},"moment":"2027-03-01T14:41:21.548124Z"}},{"drawn":{"prize":{"number":3,"name":"mug"},"moment":"2027-03-01T10:54:47.571259Z"}}]}
{"action":{"entered":[{"id":"b1","person":"bob","at":"2027-03-01T16:30:00.000Z"},{"won":{"number":3,"name":"mug"}}]},"changes":[]}
{"action":{"entered":[{"id":"c1","person":"cy","at":"2027-03-01T17:00:00.000Z"},"closed"]},"changes":[{"expired":{"number":0,"name":"mug"}},{"expired":{"number":1,"name":"mug"}},{"expired":{"number":2,"name":"mug"}}]}
