station,wave,time
RIM,P,2027-01-08T00:00:13.575Z
HUT,P,2027-01-08T00:00:13.599Z
PEAK,P,2027-01-08T00:00:13.618Z
LAVA,P,2027-01-08T00:00:13.627Z
ASH,P,2027-01-08T00:00:13.645Z
FARM,P,2027-01-08T00:00:13.861Z
LAKE,P,2027-01-08T00:00:13.883Z
MILL,P,2027-01-08T00:00:13.994Z
CAPE,P,2027-01-08T00:00:14.126Z
RIM,P,2027-01-08T00:00:14.501Z
LAVA,P,2027-01-08T00:00:14.510Z
PEAK,P,2027-01-08T00:00:14.533Z
HUT,P,2027-01-08T00:00:14.533Z
FARM,P,2027-01-08T00:00:14.715Z
LAKE,P,2027-01-08T00:00:14.764Z
BAY,P,2027-01-08T00:00:14.806Z
LAVA,S,2027-01-08T00:00:14.807Z
RIM,S,2027-01-08T00:00:14.833Z
PEAK,S,2027-01-08T00:00:14.866Z
MILL,P,2027-01-08T00:00:14.919Z
ASH,S,2027-01-08T00:00:14.972Z
LAKE,S,2027-01-08T00:00:15.331Z
FARM,S,2027-01-08T00:00:15.336Z
BAY,S,2027-01-08T00:00:15.452Z
MILL,S,2027-01-08T00:00:15.596Z
RIM,S,2027-01-08T00:00:15.699Z
PEAK,S,2027-01-08T00:00:15.792Z
LAVA,S,2027-01-08T00:00:15.798Z
CAPE,S,2027-01-08T00:00:15.885Z
LAKE,S,2027-01-08T00:00:16.260Z
BAY,S,2027-01-08T00:00:16.441Z
MILL,S,2027-01-08T00:00:16.492Z
CAPE,S,2027-01-08T00:00:16.762Z
CAPE,P,2027-01-08T00:04:05.501Z
LAVA,P,2027-01-08T00:11:15.124Z
LAVA,P,2027-01-08T00:16:27.046Z
FARM,P,2027-01-08T00:18:35.954Z
CAPE,P,2027-01-08T00:24:21.715Z
LAVA,P,2027-01-08T00:24:51.781Z
PEAK,P,2027-01-08T00:24:51.784Z
ASH,P,2027-01-08T00:24:51.850Z
FARM,P,2027-01-08T00:24:52.003Z
LAKE,P,2027-01-08T00:24:52.140Z
BAY,P,2027-01-08T00:24:52.181Z
CAPE,P,2027-01-08T00:24:52.344Z
PEAK,P,2027-01-08T00:24:52.467Z
HUT,P,2027-01-08T00:24:52.467Z
LAVA,P,2027-01-08T00:24:52.477Z
FARM,P,2027-01-08T00:24:52.720Z
LAKE,P,2027-01-08T00:24:52.824Z
BAY,P,2027-01-08T00:24:52.853Z
HUT,S,2027-01-08T00:24:52.945Z
PEAK,S,2027-01-08T00:24:52.959Z
CAPE,P,2027-01-08T00:24:53.054Z
LAVA,S,2027-01-08T00:24:53.083Z
ASH,S,2027-01-08T00:24:53.107Z
FARM,S,2027-01-08T00:24:53.424Z
LAKE,S,2027-01-08T00:24:53.565Z
LAVA,S,2027-01-08T00:24:53.567Z
MILL,S,2027-01-08T00:24:53.663Z
BAY,S,2027-01-08T00:24:53.730Z
CAPE,S,2027-01-08T00:24:53.873Z
FARM,S,2027-01-08T00:24:54.067Z
LAKE,S,2027-01-08T00:24:54.194Z
MILL,S,2027-01-08T00:24:54.394Z
CAPE,S,2027-01-08T00:32:02.433Z
BAY,S,2027-01-08T00:35:18.250Z
LAKE,P,2027-01-08T00:44:25.443Z
MILL,P,2027-01-08T00:50:03.233Z
LAVA,P,2027-01-08T00:50:21.819Z
PEAK,P,2027-01-08T00:50:21.867Z
HUT,P,2027-01-08T00:50:21.910Z
ASH,P,2027-01-08T00:50:21.985Z
FARM,P,2027-01-08T00:50:22.104Z
LAKE,P,2027-01-08T00:50:22.240Z
MILL,P,2027-01-08T00:50:22.280Z
CAPE,P,2027-01-08T00:50:22.411Z
PEAK,S,2027-01-08T00:50:22.874Z
LAVA,S,2027-01-08T00:50:22.908Z
HUT,P,2027-01-08T00:50:22.916Z
HUT,S,2027-01-08T00:50:23.027Z
BAY,P,2027-01-08T00:50:23.027Z
LAKE,P,2027-01-08T00:50:23.093Z
ASH,S,2027-01-08T00:50:23.159Z
ASH,P,2027-01-08T00:50:23.279Z
FARM,S,2027-01-08T00:50:23.301Z
PEAK,P,2027-01-08T00:50:23.339Z
LAVA,P,2027-01-08T00:50:23.367Z
LAKE,S,2027-01-08T00:50:23.631Z
MILL,S,2027-01-08T00:50:23.678Z
BAY,S,2027-01-08T00:50:23.868Z
FARM,P,2027-01-08T00:50:23.952Z
CAPE,P,2027-01-08T00:50:23.996Z
CAPE,S,2027-01-08T00:50:24.009Z
MILL,P,2027-01-08T00:50:24.062Z
BAY,S,2027-01-08T00:50:24.562Z
LAKE,S,2027-01-08T00:50:24.688Z
ASH,S,2027-01-08T00:50:25.091Z
LAVA,S,2027-01-08T00:50:25.166Z
FARM,S,2027-01-08T00:50:26.161Z
CAPE,S,2027-01-08T00:50:26.352Z
MILL,S,2027-01-08T00:50:26.380Z
PEAK,S,2027-01-08T00:54:30.506Z
HUT,S,2027-01-08T01:00:47.541Z
RIM,P,2027-01-08T01:03:29.493Z
RIM,P,2027-01-08T01:13:31.277Z
PEAK,P,2027-01-08T01:13:31.410Z
LAVA,P,2027-01-08T01:13:31.419Z
HUT,P,2027-01-08T01:13:31.530Z
ASH,P,2027-01-08T01:13:31.559Z
FARM,P,2027-01-08T01:13:31.579Z
MILL,P,2027-01-08T01:13:31.779Z
BAY,P,2027-01-08T01:13:32.028Z
CAPE,P,2027-01-08T01:13:32.033Z
LAVA,S,2027-01-08T01:13:32.388Z
HUT,S,2027-01-08T01:13:32.627Z
ASH,S,2027-01-08T01:13:32.690Z
RIM,P,2027-01-08T01:13:32.742Z
PEAK,P,2027-01-08T01:13:32.812Z
LAVA,P,2027-01-08T01:13:32.841Z
HUT,P,2027-01-08T01:13:32.949Z
ASH,P,2027-01-08T01:13:32.983Z
MILL,P,2027-01-08T01:13:33.258Z
LAKE,S,2027-01-08T01:13:33.354Z
BAY,P,2027-01-08T01:13:33.400Z
CAPE,S,2027-01-08T01:13:33.409Z
CAPE,P,2027-01-08T01:13:33.434Z
RIM,S,2027-01-08T01:13:33.633Z
PEAK,S,2027-01-08T01:13:33.722Z
LAVA,S,2027-01-08T01:13:33.766Z
ASH,S,2027-01-08T01:13:34.099Z
MILL,S,2027-01-08T01:13:34.450Z
LAKE,S,2027-01-08T01:13:34.604Z
CAPE,S,2027-01-08T01:22:21.312Z
BAY,S,2027-01-08T01:24:46.107Z
LAKE,P,2027-01-08T01:26:10.429Z
PEAK,S,2027-01-08T01:32:02.907Z
MILL,P,2027-01-08T01:32:58.460Z
RIM,P,2027-01-08T01:33:47.132Z
PEAK,S,2027-01-08T01:40:48.595Z
MILL,S,2027-01-08T01:43:40.897Z
RIM,P,2027-01-08T01:44:40.942Z
PEAK,P,2027-01-08T01:44:41.024Z
FARM,P,2027-01-08T01:44:41.218Z
ASH,P,2027-01-08T01:44:41.268Z
HUT,P,2027-01-08T01:44:41.288Z
MILL,P,2027-01-08T01:44:41.514Z
RIM,S,2027-01-08T01:44:41.600Z
LAKE,P,2027-01-08T01:44:41.695Z
CAPE,P,2027-01-08T01:44:41.758Z
BAY,P,2027-01-08T01:44:41.862Z
PEAK,S,2027-01-08T01:44:41.943Z
ASH,S,2027-01-08T01:44:42.272Z
HUT,S,2027-01-08T01:44:42.352Z
CAPE,S,2027-01-08T01:44:43.048Z
BAY,S,2027-01-08T01:44:43.238Z
