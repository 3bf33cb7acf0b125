stop_id,stop_name,stop_lat,stop_lon,district
elm,Elm Street,45.5000,-73.6400,Westside
mill,Mill Road,45.5000,-73.6200,Westside
market,Market Square,45.5000,-73.6000,Downtown
station,Station,45.5010,-73.6000,Downtown
college,College,45.5200,-73.6000,Northfield
hospital,Hospital,45.5350,-73.6000,Northfield
docks,Docks,45.5000,-73.5700,Harbor
