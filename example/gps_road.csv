section,latitude,longitude,elevation
runway,-34.900000,138.600000,52.0
runway,-34.897842,138.601974,52.9
runway,-34.896043,138.603619,53.1
runway,-34.894244,138.605263,54.6
runway,-34.892805,138.606579,55.0
