station,east_km,north_km,elevation_km
PEAK,0.0,0.0,2.1
RIM,1.8,1.1,1.7
LAVA,-1.4,3.2,1.2
HUT,-3.1,-2.0,1.0
ASH,2.4,-4.2,0.8
FARM,6.1,2.9,0.4
LAKE,-6.5,2.2,0.3
BAY,-1.0,-7.4,0.1
MILL,2.0,7.7,0.2
CAPE,8.2,-3.5,0.0
