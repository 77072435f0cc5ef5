section,position,elevation
runway,0,52.0
runway,300,52.9
runway,550,53.1
runway,800,54.6
runway,1000,55.0
