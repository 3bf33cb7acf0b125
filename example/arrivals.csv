run_id,route_id,stop_id,arrival_time
1e-0800,1,elm,2027-01-04T08:00:00-05:00
1e-0800,1,mill,2027-01-04T08:05:00-05:00
1e-0800,1,market,2027-01-04T08:10:00-05:00
1e-0800,1,docks,2027-01-04T08:17:00-05:00
2n-0811,2,station,2027-01-04T08:11:00-05:00
2n-0811,2,college,2027-01-04T08:18:00-05:00
2n-0811,2,hospital,2027-01-04T08:23:00-05:00
2n-0826,2,station,2027-01-04T08:26:00-05:00
2n-0826,2,college,2027-01-04T08:33:00-05:00
2n-0826,2,hospital,2027-01-04T08:38:00-05:00
2n-0832,2,station,2027-01-04T08:32:00-05:00
2n-0832,2,college,2027-01-04T08:39:00-05:00
2n-0832,2,hospital,2027-01-04T08:44:00-05:00
2n-0855,2,station,2027-01-04T08:55:00-05:00
2n-0855,2,college,2027-01-04T09:02:00-05:00
2n-0855,2,hospital,2027-01-04T09:07:00-05:00
1w-0825,1,docks,2027-01-04T08:25:00-05:00
1w-0825,1,market,2027-01-04T08:32:00-05:00
1w-0825,1,mill,2027-01-04T08:37:00-05:00
1w-0825,1,elm,2027-01-04T08:42:00-05:00
2s-1700,2,hospital,2027-01-04T17:00:00-05:00
2s-1700,2,college,2027-01-04T17:05:00-05:00
2s-1700,2,station,2027-01-04T17:12:00-05:00
1w-1711,1,docks,2027-01-04T17:11:00-05:00
1w-1711,1,market,2027-01-04T17:18:00-05:00
1w-1711,1,mill,2027-01-04T17:23:00-05:00
1w-1711,1,elm,2027-01-04T17:28:00-05:00
