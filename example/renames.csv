old,new
Bikes/Racing,Bikes/Road
