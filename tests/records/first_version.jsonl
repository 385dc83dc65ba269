{"action":{"started":{"lots":[{"name":"mug","quantity":4}],"days":[{"date":"2027-03-01","periods":[{"opens":"2027-03-01T09:00:00.000Z","closes":"2027-03-01T17:00:00.000Z","traffic":3}]}],"max_wins_per_person":1,"stale_after":7200,"last_call":3600}},"changes":[{"drawn":{"prize":{"number":0,"name":"mug"},"moment":"2027-03-01T10:33:26.265646Z"}},{"drawn":{"prize":{"number":1,"name":"mug"},"moment":"2027-03-01T13:09:30.072942Z"}},{"drawn":{"prize":{"number":2,"name":"mug"},"moment":"2027-03-01T15:33:47.182708Z"}},{"drawn":{"prize":{"number":3,"name":"mug"},"moment":"2027-03-01T14:18:15.857086Z"}}]}
{"action":{"entered":[{"id":"1","person":"ann","at":"2027-03-01T15:00:00.000Z"},{"won":{"number":1,"name":"mug"}}]},"changes":[{"redrawn_stale":{"prize":{"number":0,"name":"mug"},"moment":"2027-03-01T14:07:17.262528Z"}}]}
{"action":{"forfeited":["1","2027-03-01T15:00:00.000Z"]},"changes":[{"redrawn_forfeited":{"prize":{"number":1,"name":"mug"},"moment":"2027-03-01T15:58:28.576303Z"}}]}
{"action":{"advanced":"2027-03-01T17:00:00.000Z"},"changes":[{"expired":{"number":0,"name":"mug"}},{"expired":{"number":3,"name":"mug"}},{"expired":{"number":2,"name":"mug"}},{"expired":{"number":1,"name":"mug"}}]}
