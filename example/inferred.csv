line,card_id,tap_time,journey,ride,run_id,stop_id,exit_stop_id,exit_time,why_no_exit,then,errand_sign,walk_seconds,wait_seconds,runs_let_pass
2,ann,2027-01-04T13:00:10.000Z,1,1,1e-0800,elm,market,2027-01-04T13:10:00.000Z,,transfer,,96,869,
7,ann,2027-01-04T13:26:05.000Z,1,2,2n-0826,station,hospital,2027-01-04T13:38:00.000Z,,stay,,,,
12,ann,2027-01-04T22:00:10.000Z,2,1,2s-1700,hospital,station,2027-01-04T22:12:00.000Z,,transfer,,96,269,
14,ann,2027-01-04T22:18:05.000Z,2,2,1w-1711,market,,,last_tap,unknown,,,,
3,bo,2027-01-04T13:00:15.000Z,3,1,1e-0800,elm,,,,repeat,,,,
4,bo,2027-01-04T13:00:20.000Z,3,1,1e-0800,elm,market,2027-01-04T13:10:00.000Z,,transfer,,96,1234,2n-0826
9,bo,2027-01-04T13:32:10.000Z,3,2,2n-0832,station,college,2027-01-04T13:39:00.000Z,,stay,,,,
13,bo,2027-01-04T22:05:05.000Z,4,1,2s-1700,college,,,last_tap,unknown,,,,
5,cy,2027-01-04T13:05:05.000Z,5,1,1e-0800,mill,market,2027-01-04T13:10:00.000Z,,errand,turned_back,0,1325,
8,cy,2027-01-04T13:32:05.000Z,6,1,1w-0825,market,,,last_tap,unknown,,,,
6,di,2027-01-04T13:05:10.000Z,7,1,1e-0800,mill,market,2027-01-04T13:10:00.000Z,,errand,let_pass,96,2609,2n-0826;2n-0832
10,di,2027-01-04T13:55:05.000Z,8,1,2n-0855,station,,,last_tap,unknown,,,,
11,ed,2027-01-04T17:00:00.000Z,9,1,,,,,no_run,unknown,,,,
