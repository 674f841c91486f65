station,from,to
RIM,2027-01-08T00:20:00.000Z,2027-01-08T01:00:00.000Z
