part,stock,batch,lead_days
City bike,2,1,3
Cargo bike,0,1,7
City frame,12,5,7
Cargo frame,2,2,14
Wheel,20,10,4
Spoke,900,500,21
Rim,30,20,14
Hub,45,25,14
Tyre,60,50,7
Steel tube,80,40,21
Saddle,25,10,7
Cargo box,4,4,28
