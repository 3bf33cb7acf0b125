card_id,tap_time,run_id
ann,2027-01-04T08:00:10-05:00,1e-0800
bo,2027-01-04T08:00:15-05:00,1e-0800
bo,2027-01-04T08:00:20-05:00,1e-0800
cy,2027-01-04T08:05:05-05:00,1e-0800
di,2027-01-04T08:05:10-05:00,1e-0800
ann,2027-01-04T08:26:05-05:00,2n-0826
cy,2027-01-04T08:32:05-05:00,1w-0825
bo,2027-01-04T08:32:10-05:00,2n-0832
di,2027-01-04T08:55:05-05:00,2n-0855
ed,2027-01-04T12:00:00-05:00,9x-1200
ann,2027-01-04T17:00:10-05:00,2s-1700
bo,2027-01-04T17:05:05-05:00,2s-1700
ann,2027-01-04T17:18:05-05:00,1w-1711
