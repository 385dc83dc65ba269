{"action":{"started":{"lots":[{"name":"mug","quantity":280}],"days":[{"date":"2027-03-01","periods":[{"opens":"2027-03-01T09:00:00.000Z","closes":"2027-03-01T17:00:00.000Z","traffic":1}],"max_wins":10},{"date":"2027-03-02","periods":[{"opens":"2027-03-02T09:00:00.000Z","closes":"2027-03-02T17:00:00.000Z","traffic":1}],"max_wins":10},{"date":"2027-03-03","periods":[{"opens":"2027-03-03T09:00:00.000Z","closes":"2027-03-03T17:00:00.000Z","traffic":1}],"max_wins":10},{"date":"2027-03-04","periods":[{"opens":"2027-03-04T09:00:00.000Z","closes":"2027-03-04T17:00:00.000Z","traffic":1}],"max_wins":10},{"date":"2027-03-05","periods":[{"opens":"2027-03-05T09:00:00.000Z","closes":"2027-03-05T17:00:00.000Z","traffic":1}],"max_wins":10},{"date":"2027-03-06","periods":[{"opens":"2027-03-06T09:00:00.000Z","closes":"2027-03-06T17:00:00.000Z","traffic":0}],"max_wins":10},{"date":"2027-03-07","periods":[{"opens":"2027-03-07T09:00:00.000Z","closes":"2027-03-07T17:00:00.000Z","traffic":0}],"max_wins":10},{"date":"2027-03-08","periods":[{"opens":"2027-03-08T09:00:00.000Z","closes":"2027-03-08T17:00:00.000Z","traffic":1}],"max_wins":10},{"date":"2027-03-09","periods":[{"opens":"2027-03-09T09:00:00.000Z","closes":"2027-03-09T17:00:00.000Z","traffic":1}],"max_wins":10},{"date":"2027-03-10","periods":[{"opens":"2027-03-10T09:00:00.000Z","closes":"2027-03-10T17:00:00.000Z","traffic":1}],"max_wins":10},{"date":"2027-03-11","periods":[{"opens":"2027-03-11T09:00:00.000Z","closes":"2027-03-11T17:00:00.000Z","traffic":1}],"max_wins":10},{"date":"2027-03-12","periods":[{"opens":"2027-03-12T09:00:00.000Z","closes":"2027-03-12T17:00:00.000Z","traffic":1}],"max_wins":10},{"date":"2027-03-13","periods":[{"opens":"2027-03-13T09:00:00.000Z","closes":"2027-03-13T17:00:00.000Z","traffic":0}],"max_wins":10},{"date":"2027-03-14","periods":[{"opens":"2027-03-14T09:00:00.000Z","closes":"2027-03-14T17:00:00.000Z","traffic":0}],"max_wins":10},{"date":"2027-03-15","periods":[{"opens":"2027-03-15T09:00:00.000Z","closes":"2027-03-15T17:00:00.000Z","traffic":1}],"max_wins":10},{"date":"2027-03-16","periods":[{"opens":"2027-03-16T09:00:00.000Z","closes":"2027-03-16T17:00:00.000Z","traffic":1}],"max_wins":10},{"date":"2027-03-17","periods":[{"opens":"2027-03-17T09:00:00.000Z","closes":"2027-03-17T17:00:00.000Z","traffic":1}],"max_wins":10},{"date":"2027-03-18","periods":[{"opens":"2027-03-18T09:00:00.000Z","closes":"2027-03-18T17:00:00.000Z","traffic":1}],"max_wins":10},{"date":"2027-03-19","periods":[{"opens":"2027-03-19T09:00:00.000Z","closes":"2027-03-19T17:00:00.000Z","traffic":1}],"max_wins":10},{"date":"2027-03-20","periods":[{"opens":"2027-03-20T09:00:00.000Z","closes":"2027-03-20T17:00:00.000Z","traffic":0}],"max_wins":10},{"date":"2027-03-21","periods":[{"opens":"2027-03-21T09:00:00.000Z","closes":"2027-03-21T17:00:00.000Z","traffic":0}],"max_wins":10},{"date":"2027-03-22","periods":[{"opens":"2027-03-22T09:00:00.000Z","closes":"2027-03-22T17:00:00.000Z","traffic":1}],"max_wins":10},{"date":"2027-03-23","periods":[{"opens":"2027-03-23T09:00:00.000Z","closes":"2027-03-23T17:00:00.000Z","traffic":1}],"max_wins":10},{"date":"2027-03-24","periods":[{"opens":"2027-03-24T09:00:00.000Z","closes":"2027-03-24T17:00:00.000Z","traffic":1}],"max_wins":10},{"date":"2027-03-25","periods":[{"opens":"2027-03-25T09:00:00.000Z","closes":"2027-03-25T17:00:00.000Z","traffic":1}],"max_wins":10},{"date":"2027-03-26","periods":[{"opens":"2027-03-26T09:00:00.000Z","closes":"2027-03-26T17:00:00.000Z","traffic":1}],"max_wins":10},{"date":"2027-03-27","periods":[{"opens":"2027-03-27T09:00:00.000Z","closes":"2027-03-27T17:00:00.000Z","traffic":0}],"max_wins":10},{"date":"2027-03-28","periods":[{"opens":"2027-03-28T09:00:00.000Z","closes":"2027-03-28T17:00:00.000Z","traffic":0}],"max_wins":10}],"max_wins_per_person":1,"stale_after":3600,"last_call":7200}},"changes":[{"drawn":{"prize":{"number":0,"name":"mug"},"moment":"2027-03-24T16:42:08.726094Z"}},{"drawn":{"prize":{"number":1,"name":"mug"},"moment":"2027-03-25T09:36:53.873453Z"}},{"drawn":{"prize":{"number":2,"name":"mug"},"moment":"2027-03-05T14:16:31.787865Z"}},{"drawn":{"prize":{"number":3,"name":"mug"},"moment":"2027-03-25T11:43:42.455796Z"}},{"drawn":{"prize":{"number":4,"name":"mug"},"moment":"2027-03-02T09:12:32.631523Z"}},{"drawn":{"prize":{"number":5,"name":"mug"},"moment":"2027-03-02T13:04:14.205351Z"}},{"drawn":{"prize":{"number":6,"name":"mug"},"moment":"2027-03-16T11:45:47.666676Z"}},{"drawn":{"prize":{"number":7,"name":"mug"},"moment":"2027-03-04T09:56:20.173540Z"}},{"drawn":{"prize":{"number":8,"name":"mug"},"moment":"2027-03-16T15:15:09.294705Z"}},{"drawn":{"prize":{"number":9,"name":"mug"},"moment":"2027-03-26T12:46:45.314657Z"}},{"drawn":{"prize":{"number":10,"name":"mug"},"moment":"2027-03-24T13:27:46.193347Z"}},{"drawn":{"prize":{"number":11,"name":"mug"},"moment":"2027-03-05T13:40:18.158698Z"}},{"drawn":{"prize":{"number":12,"name":"mug"},"moment":"2027-03-05T16:11:39.437354Z"}},{"drawn":{"prize":{"number":13,"name":"mug"},"moment":"2027-03-05T16:17:36.733975Z"}},{"drawn":{"prize":{"number":14,"name":"mug"},"moment":"2027-03-25T11:34:15.105530Z"}},{"drawn":{"prize":{"number":15,"name":"mug"},"moment":"2027-03-02T10:37:45.774746Z"}},{"drawn":{"prize":{"number":16,"name":"mug"},"moment":"2027-03-01T14:11:49.107183Z"}},{"drawn":{"prize":{"number":17,"name":"mug"},"moment":"2027-03-01T13:21:49.311146Z"}},{"drawn":{"prize":{"number":18,"name":"mug"},"moment":"2027-03-09T10:40:09.552092Z"}},{"drawn":{"prize":{"number":19,"name":"mug"},"moment":"2027-03-22T13:48:36.167691Z"}},{"drawn":{"prize":{"number":20,"name":"mug"},"moment":"2027-03-16T12:30:36.440517Z"}},{"drawn":{"prize":{"number":21,"name":"mug"},"moment":"2027-03-08T16:18:18.196826Z"}},{"drawn":{"prize":{"number":22,"name":"mug"},"moment":"2027-03-02T12:31:29.338738Z"}},{"drawn":{"prize":{"number":23,"name":"mug"},"moment":"2027-03-17T16:28:36.934979Z"}},{"drawn":{"prize":{"number":24,"name":"mug"},"moment":"2027-03-22T11:58:21.662699Z"}},{"drawn":{"prize":{"number":25,"name":"mug"},"moment":"2027-03-10T13:44:30.280Z"}},{"drawn":{"prize":{"number":26,"name":"mug"},"moment":"2027-03-11T12:28:08.516918Z"}},{"drawn":{"prize":{"number":27,"name":"mug"},"moment":"2027-03-09T16:36:57.286352Z"}},{"drawn":{"prize":{"number":28,"name":"mug"},"moment":"2027-03-04T09:05:06.793478Z"}},{"drawn":{"prize":{"number":29,"name":"mug"},"moment":"2027-03-16T13:12:54.346309Z"}},{"drawn":{"prize":{"number":30,"name":"mug"},"moment":"2027-03-25T09:13:07.250023Z"}},{"drawn":{"prize":{"number":31,"name":"mug"},"moment":"2027-03-08T13:08:41.326774Z"}},{"drawn":{"prize":{"number":32,"name":"mug"},"moment":"2027-03-22T14:51:44.983936Z"}},{"drawn":{"prize":{"number":33,"name":"mug"},"moment":"2027-03-26T11:41:03.729676Z"}},{"drawn":{"prize":{"number":34,"name":"mug"},"moment":"2027-03-17T13:50:06.896359Z"}},{"drawn":{"prize":{"number":35,"name":"mug"},"moment":"2027-03-25T16:38:42.115040Z"}},{"drawn":{"prize":{"number":36,"name":"mug"},"moment":"2027-03-11T15:41:29.414477Z"}},{"drawn":{"prize":{"number":37,"name":"mug"},"moment":"2027-03-12T16:27:08.395358Z"}},{"drawn":{"prize":{"number":38,"name":"mug"},"moment":"2027-03-15T15:12:22.982905Z"}},{"drawn":{"prize":{"number":39,"name":"mug"},"moment":"2027-03-24T14:27:08.527477Z"}},{"drawn":{"prize":{"number":40,"name":"mug"},"moment":"2027-03-11T10:13:51.282335Z"}},{"drawn":{"prize":{"number":41,"name":"mug"},"moment":"2027-03-10T13:56:03.207312Z"}},{"drawn":{"prize":{"number":42,"name":"mug"},"moment":"2027-03-18T13:30:30.155123Z"}},{"drawn":{"prize":{"number":43,"name":"mug"},"moment":"2027-03-15T09:50:57.491399Z"}},{"drawn":{"prize":{"number":44,"name":"mug"},"moment":"2027-03-23T15:05:04.435451Z"}},{"drawn":{"prize":{"number":45,"name":"mug"},"moment":"2027-03-19T13:54:38.949884Z"}},{"drawn":{"prize":{"number":46,"name":"mug"},"moment":"2027-03-11T13:47:09.051552Z"}},{"drawn":{"prize":{"number":47,"name":"mug"},"moment":"2027-03-05T12:52:30.374320Z"}},{"drawn":{"prize":{"number":48,"name":"mug"},"moment":"2027-03-03T13:59:11.304828Z"}},{"drawn":{"prize":{"number":49,"name":"mug"},"moment":"2027-03-22T13:21:57.197305Z"}},{"drawn":{"prize":{"number":50,"name":"mug"},"moment":"2027-03-02T10:12:53.920529Z"}},{"drawn":{"prize":{"number":51,"name":"mug"},"moment":"2027-03-23T13:00:15.764541Z"}},{"drawn":{"prize":{"number":52,"name":"mug"},"moment":"2027-03-19T10:48:41.697949Z"}},{"drawn":{"prize":{"number":53,"name":"mug"},"moment":"2027-03-08T16:59:18.783224Z"}},{"drawn":{"prize":{"number":54,"name":"mug"},"moment":"2027-03-24T12:40:59.749346Z"}},{"drawn":{"prize":{"number":55,"name":"mug"},"moment":"2027-03-03T09:13:05.720011Z"}},{"drawn":{"prize":{"number":56,"name":"mug"},"moment":"2027-03-26T15:02:37.774241Z"}},{"drawn":{"prize":{"number":57,"name":"mug"},"moment":"2027-03-25T09:26:11.763492Z"}},{"drawn":{"prize":{"number":58,"name":"mug"},"moment":"2027-03-04T13:44:06.493705Z"}},{"drawn":{"prize":{"number":59,"name":"mug"},"moment":"2027-03-17T11:46:59.988426Z"}},{"drawn":{"prize":{"number":60,"name":"mug"},"moment":"2027-03-18T11:30:09.924198Z"}},{"drawn":{"prize":{"number":61,"name":"mug"},"moment":"2027-03-25T16:06:55.449881Z"}},{"drawn":{"prize":{"number":62,"name":"mug"},"moment":"2027-03-10T12:59:53.640418Z"}},{"drawn":{"prize":{"number":63,"name":"mug"},"moment":"2027-03-03T10:37:11.931833Z"}},{"drawn":{"prize":{"number":64,"name":"mug"},"moment":"2027-03-01T11:35:06.982949Z"}},{"drawn":{"prize":{"number":65,"name":"mug"},"moment":"2027-03-05T14:28:30.218826Z"}},{"drawn":{"prize":{"number":66,"name":"mug"},"moment":"2027-03-23T09:25:42.628502Z"}},{"drawn":{"prize":{"number":67,"name":"mug"},"moment":"2027-03-01T09:24:14.678121Z"}},{"drawn":{"prize":{"number":68,"name":"mug"},"moment":"2027-03-08T16:39:42.232352Z"}},{"drawn":{"prize":{"number":69,"name":"mug"},"moment":"2027-03-22T16:45:10.476632Z"}},{"drawn":{"prize":{"number":70,"name":"mug"},"moment":"2027-03-22T12:52:16.073584Z"}},{"drawn":{"prize":{"number":71,"name":"mug"},"moment":"2027-03-18T09:45:20.526830Z"}},{"drawn":{"prize":{"number":72,"name":"mug"},"moment":"2027-03-15T09:21:14.607963Z"}},{"drawn":{"prize":{"number":73,"name":"mug"},"moment":"2027-03-24T12:56:40.551149Z"}},{"drawn":{"prize":{"number":74,"name":"mug"},"moment":"2027-03-08T10:44:15.713803Z"}},{"drawn":{"prize":{"number":75,"name":"mug"},"moment":"2027-03-09T15:06:38.006699Z"}},{"drawn":{"prize":{"number":76,"name":"mug"},"moment":"2027-03-16T13:04:37.507654Z"}},{"drawn":{"prize":{"number":77,"name":"mug"},"moment":"2027-03-09T14:58:08.706868Z"}},{"drawn":{"prize":{"number":78,"name":"mug"},"moment":"2027-03-25T12:12:27.440931Z"}},{"drawn":{"prize":{"number":79,"name":"mug"},"moment":"2027-03-18T09:07:08.443596Z"}},{"drawn":{"prize":{"number":80,"name":"mug"},"moment":"2027-03-03T14:50:46.954894Z"}},{"drawn":{"prize":{"number":81,"name":"mug"},"moment":"2027-03-24T16:20:31.291338Z"}},{"drawn":{"prize":{"number":82,"name":"mug"},"moment":"2027-03-26T09:05:23.283466Z"}},{"drawn":{"prize":{"number":83,"name":"mug"},"moment":"2027-03-23T14:14:30.218720Z"}},{"drawn":{"prize":{"number":84,"name":"mug"},"moment":"2027-03-15T09:59:52.124683Z"}},{"drawn":{"prize":{"number":85,"name":"mug"},"moment":"2027-03-17T11:25:01.209989Z"}},{"drawn":{"prize":{"number":86,"name":"mug"},"moment":"2027-03-02T14:03:22.839323Z"}},{"drawn":{"prize":{"number":87,"name":"mug"},"moment":"2027-03-01T13:14:08.126715Z"}},{"drawn":{"prize":{"number":88,"name":"mug"},"moment":"2027-03-26T12:05:58.229426Z"}},{"drawn":{"prize":{"number":89,"name":"mug"},"moment":"2027-03-19T13:42:13.954271Z"}},{"drawn":{"prize":{"number":90,"name":"mug"},"moment":"2027-03-16T09:40:08.468646Z"}},{"drawn":{"prize":{"number":91,"name":"mug"},"moment":"2027-03-09T13:20:08.525165Z"}},{"drawn":{"prize":{"number":92,"name":"mug"},"moment":"2027-03-23T16:31:17.214551Z"}},{"drawn":{"prize":{"number":93,"name":"mug"},"moment":"2027-03-09T13:27:13.172145Z"}},{"drawn":{"prize":{"number":94,"name":"mug"},"moment":"2027-03-17T16:57:59.925514Z"}},{"drawn":{"prize":{"number":95,"name":"mug"},"moment":"2027-03-12T16:46:18.237646Z"}},{"drawn":{"prize":{"number":96,"name":"mug"},"moment":"2027-03-15T09:58:14.664083Z"}},{"drawn":{"prize":{"number":97,"name":"mug"},"moment":"2027-03-24T12:15:45.042835Z"}},{"drawn":{"prize":{"number":98,"name":"mug"},"moment":"2027-03-03T16:43:25.759213Z"}},{"drawn":{"prize":{"number":99,"name":"mug"},"moment":"2027-03-12T15:24:16.431010Z"}},{"drawn":{"prize":{"number":100,"name":"mug"},"moment":"2027-03-02T09:54:47.571259Z"}},{"drawn":{"prize":{"number":101,"name":"mug"},"moment":"2027-03-16T15:38:16.624565Z"}},{"drawn":{"prize":{"number":102,"name":"mug"},"moment":"2027-03-24T13:06:06.569939Z"}},{"drawn":{"prize":{"number":103,"name":"mug"},"moment":"2027-03-19T14:06:52.715323Z"}},{"drawn":{"prize":{"number":104,"name":"mug"},"moment":"2027-03-17T11:48:27.875173Z"}},{"drawn":{"prize":{"number":105,"name":"mug"},"moment":"2027-03-11T16:43:47.476659Z"}},{"drawn":{"prize":{"number":106,"name":"mug"},"moment":"2027-03-10T13:03:52.011892Z"}},{"drawn":{"prize":{"number":107,"name":"mug"},"moment":"2027-03-11T12:30:29.661754Z"}},{"drawn":{"prize":{"number":108,"name":"mug"},"moment":"2027-03-10T10:43:12.021307Z"}},{"drawn":{"prize":{"number":109,"name":"mug"},"moment":"2027-03-18T13:19:36.785989Z"}},{"drawn":{"prize":{"number":110,"name":"mug"},"moment":"2027-03-09T11:21:29.458802Z"}},{"drawn":{"prize":{"number":111,"name":"mug"},"moment":"2027-03-10T09:10:43.860953Z"}},{"drawn":{"prize":{"number":112,"name":"mug"},"moment":"2027-03-08T12:23:54.013330Z"}},{"drawn":{"prize":{"number":113,"name":"mug"},"moment":"2027-03-22T09:15:46.843254Z"}},{"drawn":{"prize":{"number":114,"name":"mug"},"moment":"2027-03-08T12:54:37.535269Z"}},{"drawn":{"prize":{"number":115,"name":"mug"},"moment":"2027-03-24T11:29:30.151847Z"}},{"drawn":{"prize":{"number":116,"name":"mug"},"moment":"2027-03-08T15:54:17.480634Z"}},{"drawn":{"prize":{"number":117,"name":"mug"},"moment":"2027-03-09T09:11:16.275525Z"}},{"drawn":{"prize":{"number":118,"name":"mug"},"moment":"2027-03-11T11:36:59.008696Z"}},{"drawn":{"prize":{"number":119,"name":"mug"},"moment":"2027-03-08T11:19:59.547698Z"}},{"drawn":{"prize":{"number":120,"name":"mug"},"moment":"2027-03-25T12:21:56.936820Z"}},{"drawn":{"prize":{"number":121,"name":"mug"},"moment":"2027-03-08T15:50:35.794483Z"}},{"drawn":{"prize":{"number":122,"name":"mug"},"moment":"2027-03-25T14:57:06.498359Z"}},{"drawn":{"prize":{"number":123,"name":"mug"},"moment":"2027-03-08T09:03:43.157968Z"}},{"drawn":{"prize":{"number":124,"name":"mug"},"moment":"2027-03-03T14:05:46.592468Z"}},{"drawn":{"prize":{"number":125,"name":"mug"},"moment":"2027-03-19T15:03:43.749890Z"}},{"drawn":{"prize":{"number":126,"name":"mug"},"moment":"2027-03-02T10:48:08.632901Z"}},{"drawn":{"prize":{"number":127,"name":"mug"},"moment":"2027-03-18T13:30:55.747798Z"}},{"drawn":{"prize":{"number":128,"name":"mug"},"moment":"2027-03-17T15:04:07.411032Z"}},{"drawn":{"prize":{"number":129,"name":"mug"},"moment":"2027-03-03T09:57:22.040567Z"}},{"drawn":{"prize":{"number":130,"name":"mug"},"moment":"2027-03-12T16:12:00.782882Z"}},{"drawn":{"prize":{"number":131,"name":"mug"},"moment":"2027-03-18T15:11:43.758703Z"}},{"drawn":{"prize":{"number":132,"name":"mug"},"moment":"2027-03-17T14:44:26.990028Z"}},{"drawn":{"prize":{"number":133,"name":"mug"},"moment":"2027-03-10T12:23:28.647469Z"}},{"drawn":{"prize":{"number":134,"name":"mug"},"moment":"2027-03-01T14:23:33.879962Z"}},{"drawn":{"prize":{"number":135,"name":"mug"},"moment":"2027-03-12T14:04:00.904625Z"}},{"drawn":{"prize":{"number":136,"name":"mug"},"moment":"2027-03-09T16:08:22.075873Z"}},{"drawn":{"prize":{"number":137,"name":"mug"},"moment":"2027-03-15T12:35:13.286423Z"}},{"drawn":{"prize":{"number":138,"name":"mug"},"moment":"2027-03-25T09:12:12.551567Z"}},{"drawn":{"prize":{"number":139,"name":"mug"},"moment":"2027-03-12T12:44:44.314518Z"}},{"drawn":{"prize":{"number":140,"name":"mug"},"moment":"2027-03-03T10:00:41.631295Z"}},{"drawn":{"prize":{"number":141,"name":"mug"},"moment":"2027-03-04T12:50:22.138075Z"}},{"drawn":{"prize":{"number":142,"name":"mug"},"moment":"2027-03-26T14:21:13.387310Z"}},{"drawn":{"prize":{"number":143,"name":"mug"},"moment":"2027-03-10T10:01:42.001900Z"}},{"drawn":{"prize":{"number":144,"name":"mug"},"moment":"2027-03-17T15:05:48.356195Z"}},{"drawn":{"prize":{"number":145,"name":"mug"},"moment":"2027-03-03T13:19:17.333687Z"}},{"drawn":{"prize":{"number":146,"name":"mug"},"moment":"2027-03-22T11:04:06.747333Z"}},{"drawn":{"prize":{"number":147,"name":"mug"},"moment":"2027-03-01T11:01:05.976814Z"}},{"drawn":{"prize":{"number":148,"name":"mug"},"moment":"2027-03-12T09:23:40.842165Z"}},{"drawn":{"prize":{"number":149,"name":"mug"},"moment":"2027-03-18T15:32:42.208911Z"}},{"drawn":{"prize":{"number":150,"name":"mug"},"moment":"2027-03-12T16:11:47.557590Z"}},{"drawn":{"prize":{"number":151,"name":"mug"},"moment":"2027-03-11T10:50:32.892531Z"}},{"drawn":{"prize":{"number":152,"name":"mug"},"moment":"2027-03-12T15:06:04.605075Z"}},{"drawn":{"prize":{"number":153,"name":"mug"},"moment":"2027-03-03T12:21:54.605474Z"}},{"drawn":{"prize":{"number":154,"name":"mug"},"moment":"2027-03-16T11:50:17.527142Z"}},{"drawn":{"prize":{"number":155,"name":"mug"},"moment":"2027-03-09T13:59:27.665838Z"}},{"drawn":{"prize":{"number":156,"name":"mug"},"moment":"2027-03-22T11:15:54.123381Z"}},{"drawn":{"prize":{"number":157,"name":"mug"},"moment":"2027-03-22T14:02:14.615351Z"}},{"drawn":{"prize":{"number":158,"name":"mug"},"moment":"2027-03-02T13:21:46.522755Z"}},{"drawn":{"prize":{"number":159,"name":"mug"},"moment":"2027-03-09T11:05:25.381701Z"}},{"drawn":{"prize":{"number":160,"name":"mug"},"moment":"2027-03-01T15:55:25.728909Z"}},{"drawn":{"prize":{"number":161,"name":"mug"},"moment":"2027-03-11T13:30:08.923173Z"}},{"drawn":{"prize":{"number":162,"name":"mug"},"moment":"2027-03-25T09:46:26.097562Z"}},{"drawn":{"prize":{"number":163,"name":"mug"},"moment":"2027-03-15T12:17:41.214305Z"}},{"drawn":{"prize":{"number":164,"name":"mug"},"moment":"2027-03-26T13:26:17.717967Z"}},{"drawn":{"prize":{"number":165,"name":"mug"},"moment":"2027-03-11T15:09:53.069976Z"}},{"drawn":{"prize":{"number":166,"name":"mug"},"moment":"2027-03-25T16:01:53.571996Z"}},{"drawn":{"prize":{"number":167,"name":"mug"},"moment":"2027-03-19T10:13:05.710127Z"}},{"drawn":{"prize":{"number":168,"name":"mug"},"moment":"2027-03-11T09:26:50.494356Z"}},{"drawn":{"prize":{"number":169,"name":"mug"},"moment":"2027-03-05T09:42:31.003744Z"}},{"drawn":{"prize":{"number":170,"name":"mug"},"moment":"2027-03-18T14:41:41.788185Z"}},{"drawn":{"prize":{"number":171,"name":"mug"},"moment":"2027-03-03T12:08:45.803404Z"}},{"drawn":{"prize":{"number":172,"name":"mug"},"moment":"2027-03-04T11:45:26.869791Z"}},{"drawn":{"prize":{"number":173,"name":"mug"},"moment":"2027-03-09T12:35:52.681506Z"}},{"drawn":{"prize":{"number":174,"name":"mug"},"moment":"2027-03-15T13:45:06.426763Z"}},{"drawn":{"prize":{"number":175,"name":"mug"},"moment":"2027-03-08T09:11:50.807895Z"}},{"drawn":{"prize":{"number":176,"name":"mug"},"moment":"2027-03-17T11:43:11.705271Z"}},{"drawn":{"prize":{"number":177,"name":"mug"},"moment":"2027-03-26T10:39:35.544746Z"}},{"drawn":{"prize":{"number":178,"name":"mug"},"moment":"2027-03-19T11:11:47.105407Z"}},{"drawn":{"prize":{"number":179,"name":"mug"},"moment":"2027-03-10T10:38:37.404281Z"}},{"drawn":{"prize":{"number":180,"name":"mug"},"moment":"2027-03-25T12:31:47.517842Z"}},{"drawn":{"prize":{"number":181,"name":"mug"},"moment":"2027-03-15T13:13:20.343688Z"}},{"drawn":{"prize":{"number":182,"name":"mug"},"moment":"2027-03-15T12:57:51.116195Z"}},{"drawn":{"prize":{"number":183,"name":"mug"},"moment":"2027-03-16T09:16:22.598282Z"}},{"drawn":{"prize":{"number":184,"name":"mug"},"moment":"2027-03-24T13:31:28.143457Z"}},{"drawn":{"prize":{"number":185,"name":"mug"},"moment":"2027-03-16T10:22:42.495337Z"}},{"drawn":{"prize":{"number":186,"name":"mug"},"moment":"2027-03-25T15:55:31.188881Z"}},{"drawn":{"prize":{"number":187,"name":"mug"},"moment":"2027-03-22T10:06:10.372302Z"}},{"drawn":{"prize":{"number":188,"name":"mug"},"moment":"2027-03-02T13:34:46.944904Z"}},{"drawn":{"prize":{"number":189,"name":"mug"},"moment":"2027-03-01T14:26:22.266397Z"}},{"drawn":{"prize":{"number":190,"name":"mug"},"moment":"2027-03-04T14:36:02.851776Z"}},{"drawn":{"prize":{"number":191,"name":"mug"},"moment":"2027-03-24T12:22:18.609777Z"}},{"drawn":{"prize":{"number":192,"name":"mug"},"moment":"2027-03-15T16:24:15.356532Z"}},{"drawn":{"prize":{"number":193,"name":"mug"},"moment":"2027-03-02T09:02:57.355490Z"}},{"drawn":{"prize":{"number":194,"name":"mug"},"moment":"2027-03-01T12:29:01.681888Z"}},{"drawn":{"prize":{"number":195,"name":"mug"},"moment":"2027-03-10T14:35:10.367304Z"}},{"drawn":{"prize":{"number":196,"name":"mug"},"moment":"2027-03-26T15:41:21.548124Z"}},{"drawn":{"prize":{"number":197,"name":"mug"},"moment":"2027-03-01T15:08:36.121787Z"}},{"drawn":{"prize":{"number":198,"name":"mug"},"moment":"2027-03-09T16:43:17.014405Z"}},{"drawn":{"prize":{"number":199,"name":"mug"},"moment":"2027-03-24T13:21:07.505675Z"}},{"drawn":{"prize":{"number":200,"name":"mug"},"moment":"2027-03-17T09:47:25.287332Z"}},{"drawn":{"prize":{"number":201,"name":"mug"},"moment":"2027-03-15T10:56:01.831485Z"}},{"drawn":{"prize":{"number":202,"name":"mug"},"moment":"2027-03-12T13:26:19.696957Z"}},{"drawn":{"prize":{"number":203,"name":"mug"},"moment":"2027-03-02T11:48:57.786722Z"}},{"drawn":{"prize":{"number":204,"name":"mug"},"moment":"2027-03-05T15:44:21.779624Z"}},{"drawn":{"prize":{"number":205,"name":"mug"},"moment":"2027-03-12T09:26:14.640052Z"}},{"drawn":{"prize":{"number":206,"name":"mug"},"moment":"2027-03-15T15:55:55.644067Z"}},{"drawn":{"prize":{"number":207,"name":"mug"},"moment":"2027-03-16T15:19:54.225458Z"}},{"drawn":{"prize":{"number":208,"name":"mug"},"moment":"2027-03-17T12:22:29.355602Z"}},{"drawn":{"prize":{"number":209,"name":"mug"},"moment":"2027-03-12T14:10:51.937336Z"}},{"drawn":{"prize":{"number":210,"name":"mug"},"moment":"2027-03-03T15:40:15.802062Z"}},{"drawn":{"prize":{"number":211,"name":"mug"},"moment":"2027-03-01T13:40:18.796940Z"}},{"drawn":{"prize":{"number":212,"name":"mug"},"moment":"2027-03-09T12:11:31.515275Z"}},{"drawn":{"prize":{"number":213,"name":"mug"},"moment":"2027-03-16T15:04:57.631612Z"}},{"drawn":{"prize":{"number":214,"name":"mug"},"moment":"2027-03-09T12:49:11.120904Z"}},{"drawn":{"prize":{"number":215,"name":"mug"},"moment":"2027-03-17T15:33:39.762294Z"}},{"drawn":{"prize":{"number":216,"name":"mug"},"moment":"2027-03-26T15:40:09.076753Z"}},{"drawn":{"prize":{"number":217,"name":"mug"},"moment":"2027-03-10T12:03:08.931207Z"}},{"drawn":{"prize":{"number":218,"name":"mug"},"moment":"2027-03-17T12:01:55.452573Z"}},{"drawn":{"prize":{"number":219,"name":"mug"},"moment":"2027-03-10T15:35:21.554645Z"}},{"drawn":{"prize":{"number":220,"name":"mug"},"moment":"2027-03-19T09:27:19.032140Z"}},{"drawn":{"prize":{"number":221,"name":"mug"},"moment":"2027-03-04T09:52:06.731883Z"}},{"drawn":{"prize":{"number":222,"name":"mug"},"moment":"2027-03-15T12:46:44.854273Z"}},{"drawn":{"prize":{"number":223,"name":"mug"},"moment":"2027-03-23T12:49:28.811371Z"}},{"drawn":{"prize":{"number":224,"name":"mug"},"moment":"2027-03-18T16:22:04.839847Z"}},{"drawn":{"prize":{"number":225,"name":"mug"},"moment":"2027-03-23T11:51:08.921199Z"}},{"drawn":{"prize":{"number":226,"name":"mug"},"moment":"2027-03-17T16:11:46.777481Z"}},{"drawn":{"prize":{"number":227,"name":"mug"},"moment":"2027-03-04T15:36:03.485514Z"}},{"drawn":{"prize":{"number":228,"name":"mug"},"moment":"2027-03-03T13:16:23.882028Z"}},{"drawn":{"prize":{"number":229,"name":"mug"},"moment":"2027-03-22T11:36:30.493143Z"}},{"drawn":{"prize":{"number":230,"name":"mug"},"moment":"2027-03-23T13:15:58.661616Z"}},{"drawn":{"prize":{"number":231,"name":"mug"},"moment":"2027-03-10T12:02:17.475118Z"}},{"drawn":{"prize":{"number":232,"name":"mug"},"moment":"2027-03-19T13:37:30.260413Z"}},{"drawn":{"prize":{"number":233,"name":"mug"},"moment":"2027-03-25T16:52:53.297616Z"}},{"drawn":{"prize":{"number":234,"name":"mug"},"moment":"2027-03-24T11:21:07.421987Z"}},{"drawn":{"prize":{"number":235,"name":"mug"},"moment":"2027-03-05T12:31:22.969362Z"}},{"drawn":{"prize":{"number":236,"name":"mug"},"moment":"2027-03-11T13:17:04.740340Z"}},{"drawn":{"prize":{"number":237,"name":"mug"},"moment":"2027-03-04T13:48:36.488495Z"}},{"drawn":{"prize":{"number":238,"name":"mug"},"moment":"2027-03-15T13:19:34.027267Z"}},{"drawn":{"prize":{"number":239,"name":"mug"},"moment":"2027-03-19T12:27:48.874642Z"}},{"drawn":{"prize":{"number":240,"name":"mug"},"moment":"2027-03-02T12:09:49.561592Z"}},{"drawn":{"prize":{"number":241,"name":"mug"},"moment":"2027-03-19T12:33:09.258182Z"}},{"drawn":{"prize":{"number":242,"name":"mug"},"moment":"2027-03-10T09:33:39.062071Z"}},{"drawn":{"prize":{"number":243,"name":"mug"},"moment":"2027-03-03T10:47:49.642874Z"}},{"drawn":{"prize":{"number":244,"name":"mug"},"moment":"2027-03-23T15:54:59.134283Z"}},{"drawn":{"prize":{"number":245,"name":"mug"},"moment":"2027-03-26T12:27:43.674985Z"}},{"drawn":{"prize":{"number":246,"name":"mug"},"moment":"2027-03-02T11:41:58.891871Z"}},{"drawn":{"prize":{"number":247,"name":"mug"},"moment":"2027-03-16T13:17:01.367016Z"}},{"drawn":{"prize":{"number":248,"name":"mug"},"moment":"2027-03-19T14:24:56.852508Z"}},{"drawn":{"prize":{"number":249,"name":"mug"},"moment":"2027-03-15T15:41:16.137483Z"}},{"drawn":{"prize":{"number":250,"name":"mug"},"moment":"2027-03-01T16:22:41.714882Z"}},{"drawn":{"prize":{"number":251,"name":"mug"},"moment":"2027-03-04T16:52:33.746039Z"}},{"drawn":{"prize":{"number":252,"name":"mug"},"moment":"2027-03-23T15:49:21.592158Z"}},{"drawn":{"prize":{"number":253,"name":"mug"},"moment":"2027-03-19T16:37:38.600761Z"}},{"drawn":{"prize":{"number":254,"name":"mug"},"moment":"2027-03-11T14:43:16.669397Z"}},{"drawn":{"prize":{"number":255,"name":"mug"},"moment":"2027-03-22T16:16:49.448889Z"}},{"drawn":{"prize":{"number":256,"name":"mug"},"moment":"2027-03-04T16:26:19.605772Z"}},{"drawn":{"prize":{"number":257,"name":"mug"},"moment":"2027-03-12T14:21:37.027917Z"}},{"drawn":{"prize":{"number":258,"name":"mug"},"moment":"2027-03-05T12:16:00.196234Z"}},{"drawn":{"prize":{"number":259,"name":"mug"},"moment":"2027-03-18T15:04:00.877317Z"}},{"drawn":{"prize":{"number":260,"name":"mug"},"moment":"2027-03-10T14:07:44.750659Z"}},{"drawn":{"prize":{"number":261,"name":"mug"},"moment":"2027-03-05T13:09:19.705396Z"}},{"drawn":{"prize":{"number":262,"name":"mug"},"moment":"2027-03-23T14:35:18.074586Z"}},{"drawn":{"prize":{"number":263,"name":"mug"},"moment":"2027-03-22T10:17:35.155169Z"}},{"drawn":{"prize":{"number":264,"name":"mug"},"moment":"2027-03-23T11:47:28.169141Z"}},{"drawn":{"prize":{"number":265,"name":"mug"},"moment":"2027-03-24T14:45:03.518336Z"}},{"drawn":{"prize":{"number":266,"name":"mug"},"moment":"2027-03-03T13:28:50.745250Z"}},{"drawn":{"prize":{"number":267,"name":"mug"},"moment":"2027-03-05T15:07:15.950774Z"}},{"drawn":{"prize":{"number":268,"name":"mug"},"moment":"2027-03-18T16:50:33.683402Z"}},{"drawn":{"prize":{"number":269,"name":"mug"},"moment":"2027-03-24T13:41:17.300469Z"}},{"drawn":{"prize":{"number":270,"name":"mug"},"moment":"2027-03-08T09:54:18.631060Z"}},{"drawn":{"prize":{"number":271,"name":"mug"},"moment":"2027-03-04T09:10:10.379748Z"}},{"drawn":{"prize":{"number":272,"name":"mug"},"moment":"2027-03-12T14:42:07.413057Z"}},{"drawn":{"prize":{"number":273,"name":"mug"},"moment":"2027-03-16T14:26:12.260019Z"}},{"drawn":{"prize":{"number":274,"name":"mug"},"moment":"2027-03-25T11:40:41.016459Z"}},{"drawn":{"prize":{"number":275,"name":"mug"},"moment":"2027-03-18T12:57:24.173813Z"}},{"drawn":{"prize":{"number":276,"name":"mug"},"moment":"2027-03-04T14:52:01.558025Z"}},{"drawn":{"prize":{"number":277,"name":"mug"},"moment":"2027-03-24T10:34:19.592839Z"}},{"drawn":{"prize":{"number":278,"name":"mug"},"moment":"2027-03-15T13:48:02.841274Z"}},{"drawn":{"prize":{"number":279,"name":"mug"},"moment":"2027-03-01T14:12:00.633944Z"}}]}
{"action":{"entered":[{"id":"entry 10","person":"person 10","at":"2027-03-01T10:00:00.000Z"},{"won":{"number":67,"name":"mug"}}]},"changes":[]}
{"action":{"entered":[{"id":"entry 11","person":"person 11","at":"2027-03-01T11:00:00.000Z"},"nothing_due"]},"changes":[]}
{"action":{"entered":[{"id":"entry 12","person":"person 12","at":"2027-03-01T12:00:00.000Z"},{"won":{"number":147,"name":"mug"}}]},"changes":[]}
{"action":{"entered":[{"id":"entry 13","person":"person 13","at":"2027-03-01T13:00:00.000Z"},{"won":{"number":194,"name":"mug"}}]},"changes":[{"redrawn_stale":{"prize":{"number":64,"name":"mug"},"moment":"2027-03-09T10:26:57.176262Z"}}]}
{"action":{"entered":[{"id":"entry 14","person":"person 14","at":"2027-03-01T14:00:00.000Z"},{"won":{"number":87,"name":"mug"}}]},"changes":[]}
